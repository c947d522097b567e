// A key that an earlier release saved is still good for its day.
expect id_in(http.json(201, `{"id":"t1","title":"Acme","plans":{"basic":{"name":"Solo"}}}`)) == "t1"
