…²ß0ð€˜È¡‚“Ú*è¡wöÁó0‚KÝEäúè‚$ôaà@‚)]0øàƒ!]¡Édìì