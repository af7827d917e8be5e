…²ß0ð€˜È¡‚“Ú*è¡wöÁó0‚KÝEä‚$ôaà@‚)]0øàƒ!]¡ÉdúV