{"goal":{"zone":"shop.example","names":["shop.example","www.shop.example"],"old_addresses":["192.0.2.1","2001:db8::1"],"new_addresses":["198.51.100.7"],"also_gets_mail":[]},"stages":{"original":{"name":"shop.example","negative_ttl":900,"records":[[{"name":"shop.example","kind":"A"},{"name":"shop.example","type":"A","ttl":14400,"values":["192.0.2.1"]}],[{"name":"www.shop.example","kind":"CNAME"},{"name":"www.shop.example","type":"CNAME","ttl":14400,"values":["shop.example"]}],[{"name":"shop.example","kind":"MX"},{"name":"shop.example","type":"MX","ttl":3600,"values":["10 mx.post.example"]}]]},"shortened":{"name":"shop.example","negative_ttl":900,"records":[[{"name":"shop.example","kind":"A"},{"name":"shop.example","type":"A","ttl":300,"values":["192.0.2.1"]}],[{"name":"www.shop.example","kind":"CNAME"},{"name":"www.shop.example","type":"CNAME","ttl":14400,"values":["shop.example"]}],[{"name":"shop.example","kind":"MX"},{"name":"shop.example","type":"MX","ttl":3600,"values":["10 mx.post.example"]}]]},"mail_held":{"name":"shop.example","negative_ttl":900,"records":[[{"name":"shop.example","kind":"A"},{"name":"shop.example","type":"A","ttl":300,"values":["192.0.2.1"]}],[{"name":"www.shop.example","kind":"CNAME"},{"name":"www.shop.example","type":"CNAME","ttl":14400,"values":["shop.example"]}],[{"name":"shop.example","kind":"MX"},{"name":"shop.example","type":"MX","ttl":3600,"values":["10 mx.post.example"]}]]},"switched":{"name":"shop.example","negative_ttl":900,"records":[[{"name":"shop.example","kind":"MX"},{"name":"shop.example","type":"MX","ttl":3600,"values":["10 mx.post.example"]}],[{"name":"www.shop.example","kind":"CNAME"},{"name":"www.shop.example","type":"CNAME","ttl":14400,"values":["shop.example"]}],[{"name":"shop.example","kind":"A"},{"name":"shop.example","type":"A","ttl":300,"values":["198.51.100.7"]}]]},"settled":{"name":"shop.example","negative_ttl":900,"records":[[{"name":"shop.example","kind":"MX"},{"name":"shop.example","type":"MX","ttl":3600,"values":["10 mx.post.example"]}],[{"name":"www.shop.example","kind":"CNAME"},{"name":"www.shop.example","type":"CNAME","ttl":14400,"values":["shop.example"]}],[{"name":"shop.example","kind":"A"},{"name":"shop.example","type":"A","ttl":14400,"values":["198.51.100.7"]}]]}},"memory":{"published":{"name":"shop.example","negative_ttl":900,"records":[[{"name":"shop.example","kind":"A"},{"name":"shop.example","type":"A","ttl":14400,"values":["192.0.2.1"]}],[{"name":"www.shop.example","kind":"CNAME"},{"name":"www.shop.example","type":"CNAME","ttl":14400,"values":["shop.example"]}],[{"name":"shop.example","kind":"MX"},{"name":"shop.example","type":"MX","ttl":3600,"values":["10 mx.post.example"]}]]},"replaced":[{"zone":{"name":"shop.example","negative_ttl":900,"records":[[{"name":"shop.example","kind":"A"},{"name":"shop.example","type":"A","ttl":300,"values":["192.0.2.1"]}],[{"name":"www.shop.example","kind":"CNAME"},{"name":"www.shop.example","type":"CNAME","ttl":14400,"values":["shop.example"]}],[{"name":"shop.example","kind":"MX"},{"name":"shop.example","type":"MX","ttl":3600,"values":["10 mx.post.example"]}]]},"until":"2027-01-15T12:43:05.033341Z"}],"forgotten_at":"2027-01-15T12:43:05.033341Z","shown_until":"2027-01-15T12:37:01.096055Z"},"began_at":"2027-01-15T08:01:00.007497Z","outside_until":"1970-01-01T00:00:00.000Z","course":{"reverted":{"new_host_failed":"orders.csv: it isn't the page that was copied"}},"stage":"original","partly_reached":"original","has_tried_to_hold_mail":true,"switched_at":"2027-01-15T12:01:01.041554Z","may_have_led_to_new_host":true,"copied":{"index.html":"8f434346648f6b96df89dda901c5176b10a6d83961dd3c1ac88b59b2dc327aa4","orders.csv":"4355a46b19d348dc2f57c046f8ef63d4538ebb936000f3c9ee954a27460dd865","orders/1":"ca978112ca1bbdcafac231b39a23dc4da786eff8147c4e72b9807785afee48bb"},"copied_sizes":{"index.html":2,"orders.csv":2,"orders/1":1},"is_revert_after_watch":false,"returned":{"findings":[{"entry":"orders.csv","whereabouts":"some_left"},{"entry":"orders/","whereabouts":"gathered"}],"by_hand":["orders.csv"],"left_behind":[],"seen":["orders.csv","orders/1"]}}