{"goal":{"zone":"shop.example","names":["shop.example","www.shop.example"],"old_addresses":["192.0.2.1","2001:db8::1"],"new_addresses":["198.51.100.7"],"also_gets_mail":[]},"stages":{"original":{"name":"shop.example","negative_ttl":900,"records":[[{"name":"shop.example","kind":"A"},{"name":"shop.example","type":"A","ttl":14400,"values":["192.0.2.1"]}],[{"name":"www.shop.example","kind":"CNAME"},{"name":"www.shop.example","type":"CNAME","ttl":14400,"values":["shop.example"]}],[{"name":"shop.example","kind":"MX"},{"name":"shop.example","type":"MX","ttl":3600,"values":["10 mx.post.example"]}],[{"name":"store.shop.example","kind":"A"},{"name":"store.shop.example","type":"A","ttl":3600,"values":["192.0.2.1"]}]]},"shortened":{"name":"shop.example","negative_ttl":900,"records":[[{"name":"shop.example","kind":"A"},{"name":"shop.example","type":"A","ttl":300,"values":["192.0.2.1"]}],[{"name":"www.shop.example","kind":"CNAME"},{"name":"www.shop.example","type":"CNAME","ttl":14400,"values":["shop.example"]}],[{"name":"shop.example","kind":"MX"},{"name":"shop.example","type":"MX","ttl":3600,"values":["10 mx.post.example"]}],[{"name":"store.shop.example","kind":"A"},{"name":"store.shop.example","type":"A","ttl":3600,"values":["192.0.2.1"]}]]},"mail_held":{"name":"shop.example","negative_ttl":900,"records":[[{"name":"shop.example","kind":"A"},{"name":"shop.example","type":"A","ttl":300,"values":["192.0.2.1"]}],[{"name":"www.shop.example","kind":"CNAME"},{"name":"www.shop.example","type":"CNAME","ttl":14400,"values":["shop.example"]}],[{"name":"shop.example","kind":"MX"},{"name":"shop.example","type":"MX","ttl":3600,"values":["10 mx.post.example"]}],[{"name":"store.shop.example","kind":"A"},{"name":"store.shop.example","type":"A","ttl":3600,"values":["192.0.2.1"]}]]},"switched":{"name":"shop.example","negative_ttl":900,"records":[[{"name":"store.shop.example","kind":"A"},{"name":"store.shop.example","type":"A","ttl":3600,"values":["192.0.2.1"]}],[{"name":"www.shop.example","kind":"CNAME"},{"name":"www.shop.example","type":"CNAME","ttl":14400,"values":["shop.example"]}],[{"name":"shop.example","kind":"MX"},{"name":"shop.example","type":"MX","ttl":3600,"values":["10 mx.post.example"]}],[{"name":"shop.example","kind":"A"},{"name":"shop.example","type":"A","ttl":300,"values":["198.51.100.7"]}]]},"settled":{"name":"shop.example","negative_ttl":900,"records":[[{"name":"store.shop.example","kind":"A"},{"name":"store.shop.example","type":"A","ttl":3600,"values":["192.0.2.1"]}],[{"name":"www.shop.example","kind":"CNAME"},{"name":"www.shop.example","type":"CNAME","ttl":14400,"values":["shop.example"]}],[{"name":"shop.example","kind":"MX"},{"name":"shop.example","type":"MX","ttl":3600,"values":["10 mx.post.example"]}],[{"name":"shop.example","kind":"A"},{"name":"shop.example","type":"A","ttl":14400,"values":["198.51.100.7"]}]]}},"memory":{"published":{"name":"shop.example","negative_ttl":900,"records":[[{"name":"shop.example","kind":"A"},{"name":"shop.example","type":"A","ttl":14400,"values":["198.51.100.7"]}],[{"name":"www.shop.example","kind":"CNAME"},{"name":"www.shop.example","type":"CNAME","ttl":14400,"values":["shop.example"]}],[{"name":"shop.example","kind":"MX"},{"name":"shop.example","type":"MX","ttl":3600,"values":["10 mx.post.example"]}],[{"name":"store.shop.example","kind":"A"},{"name":"store.shop.example","type":"A","ttl":3600,"values":["192.0.2.1"]}]]},"replaced":[],"forgotten_at":"2027-01-15T12:37:02.032483Z","shown_until":"2027-01-15T12:07:00.067041Z"},"began_at":"2027-01-15T08:01:00.009766Z","outside_until":"1970-01-01T00:00:00.000Z","course":{"moved":{"at":"2027-01-15T12:37:03.053852Z","needs":[{"name":"store.shop.example"},{"page":"orders/2"},{"missing_page":"about.html"}],"taken_down":["sale.html"],"orders":[{"entry":"data/o.csv","whereabouts":"gathered"},{"entry":"old.csv","whereabouts":"nowhere"},{"entry":"orders.csv","whereabouts":"gathered"},{"entry":"orders/","whereabouts":"some_left"}],"left_behind":[{"entry":"data/","page_count":1},{"entry":"orders/log","page_count":1},{"entry":"stats","page_count":1}]}},"stage":"settled","partly_reached":"original","has_tried_to_hold_mail":true,"switched_at":"2027-01-15T12:01:01.060309Z","may_have_led_to_new_host":true,"copied":{"index.html":"8f434346648f6b96df89dda901c5176b10a6d83961dd3c1ac88b59b2dc327aa4","orders.csv":"4355a46b19d348dc2f57c046f8ef63d4538ebb936000f3c9ee954a27460dd865","data/o.csv":"4355a46b19d348dc2f57c046f8ef63d4538ebb936000f3c9ee954a27460dd865","orders/1":"ca978112ca1bbdcafac231b39a23dc4da786eff8147c4e72b9807785afee48bb","about.html":"ca978112ca1bbdcafac231b39a23dc4da786eff8147c4e72b9807785afee48bb","stats":"043a718774c572bd8a25adbeb1bfcd5c0256ae11cecf9f9c3f925d0e52beaf89"},"copied_sizes":{"index.html":2,"orders.csv":2,"data/o.csv":2,"orders/1":1,"about.html":1,"stats":1},"is_revert_after_watch":false,"returned":{"findings":[],"by_hand":[],"left_behind":[],"seen":[]}}