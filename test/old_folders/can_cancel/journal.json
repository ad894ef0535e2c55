{"goal":{"zone":"shop.example","names":["shop.example","www.shop.example"],"old_addresses":["192.0.2.1","2001:db8::1"],"new_addresses":["198.51.100.7"],"also_gets_mail":[]},"stages":{"original":{"name":"shop.example","negative_ttl":900,"records":[[{"name":"shop.example","kind":"A"},{"name":"shop.example","type":"A","ttl":14400,"values":["192.0.2.1"]}],[{"name":"www.shop.example","kind":"CNAME"},{"name":"www.shop.example","type":"CNAME","ttl":14400,"values":["shop.example"]}],[{"name":"shop.example","kind":"MX"},{"name":"shop.example","type":"MX","ttl":3600,"values":["10 mx.post.example"]}]]},"shortened":{"name":"shop.example","negative_ttl":900,"records":[[{"name":"shop.example","kind":"A"},{"name":"shop.example","type":"A","ttl":300,"values":["192.0.2.1"]}],[{"name":"www.shop.example","kind":"CNAME"},{"name":"www.shop.example","type":"CNAME","ttl":14400,"values":["shop.example"]}],[{"name":"shop.example","kind":"MX"},{"name":"shop.example","type":"MX","ttl":3600,"values":["10 mx.post.example"]}]]},"mail_held":{"name":"shop.example","negative_ttl":900,"records":[[{"name":"shop.example","kind":"A"},{"name":"shop.example","type":"A","ttl":300,"values":["192.0.2.1"]}],[{"name":"www.shop.example","kind":"CNAME"},{"name":"www.shop.example","type":"CNAME","ttl":14400,"values":["shop.example"]}],[{"name":"shop.example","kind":"MX"},{"name":"shop.example","type":"MX","ttl":3600,"values":["10 mx.post.example"]}]]},"switched":{"name":"shop.example","negative_ttl":900,"records":[[{"name":"shop.example","kind":"MX"},{"name":"shop.example","type":"MX","ttl":3600,"values":["10 mx.post.example"]}],[{"name":"www.shop.example","kind":"CNAME"},{"name":"www.shop.example","type":"CNAME","ttl":14400,"values":["shop.example"]}],[{"name":"shop.example","kind":"A"},{"name":"shop.example","type":"A","ttl":300,"values":["198.51.100.7"]}]]},"settled":{"name":"shop.example","negative_ttl":900,"records":[[{"name":"shop.example","kind":"MX"},{"name":"shop.example","type":"MX","ttl":3600,"values":["10 mx.post.example"]}],[{"name":"www.shop.example","kind":"CNAME"},{"name":"www.shop.example","type":"CNAME","ttl":14400,"values":["shop.example"]}],[{"name":"shop.example","kind":"A"},{"name":"shop.example","type":"A","ttl":14400,"values":["198.51.100.7"]}]]}},"memory":{"published":{"name":"shop.example","negative_ttl":900,"records":[[{"name":"shop.example","kind":"A"},{"name":"shop.example","type":"A","ttl":14400,"values":["198.51.100.7"]}],[{"name":"www.shop.example","kind":"CNAME"},{"name":"www.shop.example","type":"CNAME","ttl":14400,"values":["shop.example"]}],[{"name":"shop.example","kind":"MX"},{"name":"shop.example","type":"MX","ttl":3600,"values":["10 mx.post.example"]}]]},"replaced":[],"forgotten_at":"2027-01-15T12:37:02.016379Z","shown_until":"2027-01-15T12:07:00.059273Z"},"began_at":"2027-01-15T08:01:00.007455Z","outside_until":"1970-01-01T00:00:00.000Z","course":{"moved":{"at":"2027-01-15T12:37:03.020226Z","needs":[],"taken_down":[],"orders":[{"entry":"orders.csv","whereabouts":"gathered"}],"left_behind":[{"entry":"data/","page_count":1},{"entry":"empty/","page_count":0}]}},"stage":"settled","partly_reached":"original","has_tried_to_hold_mail":true,"switched_at":"2027-01-15T12:01:01.055892Z","may_have_led_to_new_host":true,"copied":{"index.html":"8f434346648f6b96df89dda901c5176b10a6d83961dd3c1ac88b59b2dc327aa4","orders.csv":"4355a46b19d348dc2f57c046f8ef63d4538ebb936000f3c9ee954a27460dd865"},"copied_sizes":{"index.html":2,"orders.csv":2},"is_revert_after_watch":false,"returned":{"findings":[],"by_hand":[],"left_behind":[],"seen":[]}}