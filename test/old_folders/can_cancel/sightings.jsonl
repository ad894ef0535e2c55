{"name":"mx.post.example","longest_ttl":899,"is_at_old_host":false,"remembered_until":"1970-01-01T00:00:00.000Z"}
{"name":"cut