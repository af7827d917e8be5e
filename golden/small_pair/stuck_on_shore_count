…²ß0ğ€˜È¡‚“Ú*è£wöÁÆg`‚$ôaKitem-000008@ÁH¦‚$ôaKitem-000012Kitem-000008ÁÆg`‚$ôaàKitem-000012‚)]0øƒ!]¡Éd»¹àP