import server/scenarios { anonymous }

const all_100 = "count=100 p50=50 p99=99 p99.9=100 max=100"

// Sends the request that README.md shows.
fn take_figures() -> Text { anonymous().post("/figures", "").body }

test "a health check's HEAD or GET request takes nothing" with scenarios {
  method = each("HEAD", "GET")
  scenarios.run(main, () => {
    expect anonymous().call(method, "/figures", "").status() == 405
    expect take_figures() == all_100
    expect take_figures() == "count=0"
  })
}

test "whatever is asked first, the figures are in just one response's body" with scenarios {
  method = each("HEAD", "GET", "OPTIONS", "POST", "PUT", "PATCH", "DELETE")
  path = each("/figures", "/figures/", "/figures?check=1", "/")
  scenarios.run(main, () => {
    bodies = [anonymous().call(method, path, "").body, take_figures(), take_figures()]
    expect bodies.count(body => body == all_100) == 1
  })
}
