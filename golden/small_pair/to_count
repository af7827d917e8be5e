…²ß0ð€˜È¡‚“Ú*è¡wöÀ†â‚$ôaà@‚)]0øààƒ!]¡Éd9·íÒ