{"goal":{"zone":"shop.example","names":["shop.example","www.shop.example"],"old_addresses":["192.0.2.1"],"new_addresses":["198.51.100.7"],"also_gets_mail":[]},"stages":{"original":{"name":"shop.example","negative_ttl":900,"records":[[{"name":"shop.example","kind":"A"},{"name":"shop.example","type":"A","ttl":14400,"values":["192.0.2.1"]}],[{"name":"www.shop.example","kind":"CNAME"},{"name":"www.shop.example","type":"CNAME","ttl":14400,"values":["shop.example"]}],[{"name":"shop.example","kind":"MX"},{"name":"shop.example","type":"MX","ttl":3600,"values":["10 mx.post.example"]}]]},"shortened":{"name":"shop.example","negative_ttl":900,"records":[[{"name":"shop.example","kind":"A"},{"name":"shop.example","type":"A","ttl":300,"values":["192.0.2.1"]}],[{"name":"www.shop.example","kind":"CNAME"},{"name":"www.shop.example","type":"CNAME","ttl":14400,"values":["shop.example"]}],[{"name":"shop.example","kind":"MX"},{"name":"shop.example","type":"MX","ttl":3600,"values":["10 mx.post.example"]}]]},"mail_held":{"name":"shop.example","negative_ttl":900,"records":[[{"name":"shop.example","kind":"A"},{"name":"shop.example","type":"A","ttl":300,"values":["192.0.2.1"]}],[{"name":"www.shop.example","kind":"CNAME"},{"name":"www.shop.example","type":"CNAME","ttl":14400,"values":["shop.example"]}],[{"name":"shop.example","kind":"MX"},{"name":"shop.example","type":"MX","ttl":3600,"values":["10 mx.post.example"]}]]},"switched":{"name":"shop.example","negative_ttl":900,"records":[[{"name":"shop.example","kind":"MX"},{"name":"shop.example","type":"MX","ttl":3600,"values":["10 mx.post.example"]}],[{"name":"www.shop.example","kind":"CNAME"},{"name":"www.shop.example","type":"CNAME","ttl":14400,"values":["shop.example"]}],[{"name":"shop.example","kind":"A"},{"name":"shop.example","type":"A","ttl":300,"values":["198.51.100.7"]}]]},"settled":{"name":"shop.example","negative_ttl":900,"records":[[{"name":"shop.example","kind":"MX"},{"name":"shop.example","type":"MX","ttl":3600,"values":["10 mx.post.example"]}],[{"name":"www.shop.example","kind":"CNAME"},{"name":"www.shop.example","type":"CNAME","ttl":14400,"values":["shop.example"]}],[{"name":"shop.example","kind":"A"},{"name":"shop.example","type":"A","ttl":14400,"values":["198.51.100.7"]}]]}},"memory":{"published":{"name":"shop.example","negative_ttl":900,"records":[[{"name":"shop.example","kind":"A"},{"name":"shop.example","type":"A","ttl":14400,"values":["192.0.2.1"]}],[{"name":"www.shop.example","kind":"CNAME"},{"name":"www.shop.example","type":"CNAME","ttl":14400,"values":["shop.example"]}],[{"name":"shop.example","kind":"MX"},{"name":"shop.example","type":"MX","ttl":3600,"values":["10 mx.post.example"]}]]},"replaced":[{"zone":{"name":"shop.example","negative_ttl":900,"records":[[{"name":"shop.example","kind":"A"},{"name":"shop.example","type":"A","ttl":300,"values":["192.0.2.1"]}],[{"name":"www.shop.example","kind":"CNAME"},{"name":"www.shop.example","type":"CNAME","ttl":14400,"values":["shop.example"]}],[{"name":"shop.example","kind":"MX"},{"name":"shop.example","type":"MX","ttl":3600,"values":["10 mx.post.example"]}]]},"until":"2027-01-15T12:43:03.024350Z"}],"forgotten_at":"2027-01-15T12:43:03.024350Z","shown_until":"2027-01-15T12:37:01.018751Z"},"began_at":"2027-01-15T08:01:00.003863Z","course":{"reverted":"asked"},"stage":"original","partly_reached":"original","has_tried_to_hold_mail":true,"switched_at":"2027-01-15T12:01:01.034361Z","copied":{"index.html":"04987ce67b03c28cf62b20951f845c522a5ccd8f25c88b1962d4699fdcd094e8","orders.csv":"9c0acd92f4a4740d085c757419d60a6616584c5822298fce18e63d7ede5e1db9","orders/1":"0467255695084cc12ffe0c55105907f74a9c189314b9fe87b878eb6fee787b99"}}
