{"goal":{"zone":"shop.example","names":["shop.example","www.shop.example"],"old_addresses":["192.0.2.1","2001:db8::1"],"new_addresses":["198.51.100.7"],"also_gets_mail":[]},"stages":{"original":{"name":"shop.example","negative_ttl":900,"records":[[{"name":"shop.example","kind":"A"},{"name":"shop.example","type":"A","ttl":14400,"values":["192.0.2.1"]}],[{"name":"www.shop.example","kind":"CNAME"},{"name":"www.shop.example","type":"CNAME","ttl":14400,"values":["shop.example"]}],[{"name":"shop.example","kind":"MX"},{"name":"shop.example","type":"MX","ttl":3600,"values":["10 mx.post.example"]}]]},"shortened":{"name":"shop.example","negative_ttl":900,"records":[[{"name":"shop.example","kind":"A"},{"name":"shop.example","type":"A","ttl":300,"values":["192.0.2.1"]}],[{"name":"www.shop.example","kind":"CNAME"},{"name":"www.shop.example","type":"CNAME","ttl":14400,"values":["shop.example"]}],[{"name":"shop.example","kind":"MX"},{"name":"shop.example","type":"MX","ttl":3600,"values":["10 mx.post.example"]}]]},"mail_held":{"name":"shop.example","negative_ttl":900,"records":[[{"name":"shop.example","kind":"A"},{"name":"shop.example","type":"A","ttl":300,"values":["192.0.2.1"]}],[{"name":"www.shop.example","kind":"CNAME"},{"name":"www.shop.example","type":"CNAME","ttl":14400,"values":["shop.example"]}],[{"name":"shop.example","kind":"MX"},{"name":"shop.example","type":"MX","ttl":3600,"values":["10 mx.post.example"]}]]},"switched":{"name":"shop.example","negative_ttl":900,"records":[[{"name":"shop.example","kind":"MX"},{"name":"shop.example","type":"MX","ttl":3600,"values":["10 mx.post.example"]}],[{"name":"www.shop.example","kind":"CNAME"},{"name":"www.shop.example","type":"CNAME","ttl":14400,"values":["shop.example"]}],[{"name":"shop.example","kind":"A"},{"name":"shop.example","type":"A","ttl":300,"values":["198.51.100.7"]}]]},"settled":{"name":"shop.example","negative_ttl":900,"records":[[{"name":"shop.example","kind":"MX"},{"name":"shop.example","type":"MX","ttl":3600,"values":["10 mx.post.example"]}],[{"name":"www.shop.example","kind":"CNAME"},{"name":"www.shop.example","type":"CNAME","ttl":14400,"values":["shop.example"]}],[{"name":"shop.example","kind":"A"},{"name":"shop.example","type":"A","ttl":14400,"values":["198.51.100.7"]}]]}},"memory":{"published":{"name":"shop.example","negative_ttl":900,"records":[[{"name":"shop.example","kind":"A"},{"name":"shop.example","type":"A","ttl":14400,"values":["198.51.100.7"]}],[{"name":"www.shop.example","kind":"CNAME"},{"name":"www.shop.example","type":"CNAME","ttl":14400,"values":["shop.example"]}],[{"name":"shop.example","kind":"MX"},{"name":"shop.example","type":"MX","ttl":3600,"values":["10 mx.post.example"]}]]},"replaced":[],"forgotten_at":"2027-01-15T12:37:02.008663Z","shown_until":"1970-01-01T00:00:00.000Z"},"began_at":"2027-01-15T08:01:00.003191Z","course":{"moved":{"at":"2027-01-15T12:37:03.007504Z","needs":[],"taken_down":[],"orders":[{"entry":"data/o.csv","whereabouts":"some_left"}],"left_behind":[{"entry":"data/","page_count":2}]}},"stage":"settled","partly_reached":"original","has_tried_to_hold_mail":true,"switched_at":"2027-01-15T12:01:01.016917Z","may_have_led_to_new_host":true,"copied":{"index.html":"8f434346648f6b96df89dda901c5176b10a6d83961dd3c1ac88b59b2dc327aa4"},"copied_sizes":{"index.html":2},"returned":{"findings":[],"by_hand":[]}}
