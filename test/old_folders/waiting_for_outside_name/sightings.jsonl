{"name":"mx.post.example","longest_ttl":14399,"is_at_old_host":true,"remembered_until":"2027-01-15T12:00:59.017839Z"}
{"name":"mx.post.example","longest_ttl":14399,"is_at_old_host":true,"remembered_until":"2027-01-15T12:00:59.042493Z"}
{"name":"mx.post.example","longest_ttl":14399,"is_at_old_host":true,"remembered_until":"2027-01-15T16:02:00.018699Z"}
{"name":"mx.post.example","longest_ttl":14399,"is_at_old_host":true,"remembered_until":"2027-01-15T16:02:00.039854Z"}
{"name":"mx.post.example","longest_ttl":14399,"is_at_old_host":true,"remembered_until":"2027-01-15T16:02:00.058061Z"}
{"name":"mx.post.example","longest_ttl":14399,"is_at_old_host":true,"remembered_until":"2027-01-15T16:32:01.021126Z"}
{"name":"mx.post.example","longest_ttl":14399,"is_at_old_host":true,"remembered_until":"2027-01-15T16:32:01.045865Z"}
{"name":"mx.post.example","longest_ttl":14399,"is_at_old_host":true,"remembered_until":"2027-01-15T16:38:02.018562Z"}
{"name":"mx.post.example","longest_ttl":14399,"is_at_old_host":true,"remembered_until":"2027-01-15T16:38:02.040248Z"}
{"name":"mx.post.example","longest_ttl":14399,"is_at_old_host":false,"remembered_until":"2027-01-16T16:38:02.078580Z"}
