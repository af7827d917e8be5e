…²ß0ğ€˜È¡‚“Ú*è¤wöÁÆ¡‚Eä÷ş‚Ğ% „˜†zñBéÓ÷KM0ÚÄ–‚$ôaKitem-000004@ÁÆ¡‚Eä÷ş‚Ğ% „ZLò	İ”oÄ[rfİ¥c–‚$ôaKitem-000008Kitem-000004ÁÆ¡‚Eä÷ş‚Ğ% „ª†£çùğ±ˆH)® Èç‚$ôaKitem-000012Kitem-000008ÁÆ¡‚Eä÷ş‚Ğ% „g¥ µà:ò±?”Ó¡²>µc‚$ôaàKitem-000012‚)]0øƒ!]¡Édƒ¨O,