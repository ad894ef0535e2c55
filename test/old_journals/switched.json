{"goal":{"zone":"shop.example","names":["shop.example","www.shop.example"],"old_addresses":["192.0.2.1"],"new_addresses":["198.51.100.7"],"also_gets_mail":[]},"stages":{"original":{"name":"shop.example","negative_ttl":900,"records":[[{"name":"shop.example","kind":"A"},{"name":"shop.example","type":"A","ttl":14400,"values":["192.0.2.1"]}],[{"name":"www.shop.example","kind":"CNAME"},{"name":"www.shop.example","type":"CNAME","ttl":14400,"values":["shop.example"]}],[{"name":"shop.example","kind":"MX"},{"name":"shop.example","type":"MX","ttl":3600,"values":["10 shop.example"]}],[{"name":"_mta-sts.shop.example","kind":"TXT"},{"name":"_mta-sts.shop.example","type":"TXT","ttl":3600,"values":["v=STSv1; id=1"]}]]},"shortened":{"name":"shop.example","negative_ttl":900,"records":[[{"name":"shop.example","kind":"A"},{"name":"shop.example","type":"A","ttl":300,"values":["192.0.2.1"]}],[{"name":"www.shop.example","kind":"CNAME"},{"name":"www.shop.example","type":"CNAME","ttl":14400,"values":["shop.example"]}],[{"name":"shop.example","kind":"MX"},{"name":"shop.example","type":"MX","ttl":300,"values":["10 shop.example"]}],[{"name":"_mta-sts.shop.example","kind":"TXT"},{"name":"_mta-sts.shop.example","type":"TXT","ttl":3600,"values":["v=STSv1; id=1"]}],[{"name":"mail-stays.shop.example","kind":"A"},{"name":"mail-stays.shop.example","type":"A","ttl":300,"values":["192.0.2.1"]}]]},"mail_held":{"name":"shop.example","negative_ttl":900,"records":[[{"name":"shop.example","kind":"A"},{"name":"shop.example","type":"A","ttl":300,"values":["192.0.2.1"]}],[{"name":"www.shop.example","kind":"CNAME"},{"name":"www.shop.example","type":"CNAME","ttl":14400,"values":["shop.example"]}],[{"name":"shop.example","kind":"MX"},{"name":"shop.example","type":"MX","ttl":300,"values":["10 mail-stays.shop.example"]}],[{"name":"_mta-sts.shop.example","kind":"TXT"},{"name":"_mta-sts.shop.example","type":"TXT","ttl":3600,"values":["v=STSv1; id=1"]}],[{"name":"mail-stays.shop.example","kind":"A"},{"name":"mail-stays.shop.example","type":"A","ttl":300,"values":["192.0.2.1"]}]]},"switched":{"name":"shop.example","negative_ttl":900,"records":[[{"name":"mail-stays.shop.example","kind":"A"},{"name":"mail-stays.shop.example","type":"A","ttl":300,"values":["192.0.2.1"]}],[{"name":"www.shop.example","kind":"CNAME"},{"name":"www.shop.example","type":"CNAME","ttl":14400,"values":["shop.example"]}],[{"name":"shop.example","kind":"MX"},{"name":"shop.example","type":"MX","ttl":300,"values":["10 mail-stays.shop.example"]}],[{"name":"_mta-sts.shop.example","kind":"TXT"},{"name":"_mta-sts.shop.example","type":"TXT","ttl":3600,"values":["v=STSv1; id=1"]}],[{"name":"shop.example","kind":"A"},{"name":"shop.example","type":"A","ttl":300,"values":["198.51.100.7"]}]]},"settled":{"name":"shop.example","negative_ttl":900,"records":[[{"name":"mail-stays.shop.example","kind":"A"},{"name":"mail-stays.shop.example","type":"A","ttl":14400,"values":["192.0.2.1"]}],[{"name":"www.shop.example","kind":"CNAME"},{"name":"www.shop.example","type":"CNAME","ttl":14400,"values":["shop.example"]}],[{"name":"shop.example","kind":"MX"},{"name":"shop.example","type":"MX","ttl":3600,"values":["10 mail-stays.shop.example"]}],[{"name":"_mta-sts.shop.example","kind":"TXT"},{"name":"_mta-sts.shop.example","type":"TXT","ttl":3600,"values":["v=STSv1; id=1"]}],[{"name":"shop.example","kind":"A"},{"name":"shop.example","type":"A","ttl":14400,"values":["198.51.100.7"]}]]}},"memory":{"published":{"name":"shop.example","negative_ttl":900,"records":[[{"name":"shop.example","kind":"A"},{"name":"shop.example","type":"A","ttl":300,"values":["198.51.100.7"]}],[{"name":"www.shop.example","kind":"CNAME"},{"name":"www.shop.example","type":"CNAME","ttl":14400,"values":["shop.example"]}],[{"name":"shop.example","kind":"MX"},{"name":"shop.example","type":"MX","ttl":300,"values":["10 mail-stays.shop.example"]}],[{"name":"_mta-sts.shop.example","kind":"TXT"},{"name":"_mta-sts.shop.example","type":"TXT","ttl":3600,"values":["v=STSv1; id=1"]}],[{"name":"mail-stays.shop.example","kind":"A"},{"name":"mail-stays.shop.example","type":"A","ttl":300,"values":["192.0.2.1"]}]]},"replaced":[{"zone":{"name":"shop.example","negative_ttl":900,"records":[[{"name":"shop.example","kind":"A"},{"name":"shop.example","type":"A","ttl":300,"values":["192.0.2.1"]}],[{"name":"www.shop.example","kind":"CNAME"},{"name":"www.shop.example","type":"CNAME","ttl":14400,"values":["shop.example"]}],[{"name":"shop.example","kind":"MX"},{"name":"shop.example","type":"MX","ttl":300,"values":["10 mail-stays.shop.example"]}],[{"name":"_mta-sts.shop.example","kind":"TXT"},{"name":"_mta-sts.shop.example","type":"TXT","ttl":3600,"values":["v=STSv1; id=1"]}],[{"name":"mail-stays.shop.example","kind":"A"},{"name":"mail-stays.shop.example","type":"A","ttl":300,"values":["192.0.2.1"]}]]},"until":"2027-01-15T12:13:02.032856Z"}],"forgotten_at":"2027-01-15T12:13:02.032856Z","shown_until":"2027-01-15T12:13:01.035887Z"},"began_at":"2027-01-15T08:01:00.006604Z","course":"moving","stage":"switched","partly_reached":"original","has_tried_to_hold_mail":true,"switched_at":"2027-01-15T12:07:02.032856Z","copied":{"index.html":"04987ce67b03c28cf62b20951f845c522a5ccd8f25c88b1962d4699fdcd094e8","sale.html":"6bd43a6c84b35d0c6d1a2c5ec9402093c9077707ed0d39ac5f0756f3746fc555"}}
