{"attempt":"2027-01-15T08:01:00.009766Z","name":"orders.csv","event":"merged_across","contents":{"digest":"a6e2b7a040683432de03a18fd8a1939a2fdf82585b364bfc874bdd4095c4cae1","size":4}}
