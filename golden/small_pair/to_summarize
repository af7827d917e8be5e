…²ß0ð€˜È¡‚“Ú*è¤wöÀe‚$ôaKitem-000004@Àe‚$ôaKitem-000008Kitem-000004Àe‚$ôaKitem-000012Kitem-000008Àe‚$ôaàKitem-000012‚)]0øàƒ!]¡Éd•IÖ