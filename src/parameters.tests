import server/scenarios { anonymous, fill_in_path, served_routes }
import ./lab { add_script, expect_refused, join, password_of, play_run, post_login, with_server }

with lab

test "a mistyped or empty filter is refused by name, in the list of outcomes and in its export" {
  with_server(() => {
    ann = join("ann")
    play_run(ann, add_script(ann), 5000)
    for path in ["/runs/1/outcomes", "/runs/1/outcomes.csv"] {
      for query in ["staled=true", "longer_than=150", "stalled", "longer_than_us="] {
        expect_refused(ann.get("{path}?{query}"), query.cut('=').0)
      }
    }

    for query in ["order=longest", "limit=5", "after="] {
      expect_refused(ann.get("/runs/1/outcomes.csv?{query}"), query.cut('=').0)
      expect ann.get("/runs/1/outcomes?{query}").status() == 200
    }

    expect ann.call("HEAD", "/runs/1/outcomes.csv?stalled=true", "").status() == 200
    stalled = ann.get("/runs/1/outcomes?stalled=true")
    expect stalled.int_at("items.size") == 644 and stalled.int_at("items.0.seed") == 5
  })
}

test "a run isn't started or listed by a parameter that its route doesn't take" {
  with_server(() => {
    ann = join("ann")
    path = "/scripts/{add_script(ann)}/runs?first_seed=100"
    expect_refused(ann.post(path, `{"seed_count":5}`), "first_seed")
    expect ann.get("/runs").int_at("items.size") == 0
    expect_refused(ann.get("/runs?script=1"), "script")
    expect_refused(ann.get("/runs?script_id="), "script_id")
  })
}

test "a limit out of range, a repeated filter and the first unknown parameter are refused by name" {
  with_server(() => {
    ann = join("ann")
    play_run(ann, add_script(ann), 5000)
    page = ann.get("/runs/1/outcomes")
    expect page.int_at("items.size") == 1000 and not page.text_at("next").is_empty()
    for limit in [0, 1001] {
      expect_refused(ann.get("/runs/1/outcomes?limit={limit}"), "limit")
    }

    for path in ["/runs/1/outcomes", "/runs/1/outcomes.csv"] {
      expect_refused(ann.get("{path}?stalled=true&stalled=false"), "stalled")
      expect_refused(ann.get("{path}?stalled=true&first=1&second=2"), "first")
    }
  })
}

test "a route that needs no token skips unknown parameters" {
  with_server(() => {
    _ = join("ann")
    expect anonymous().get("/healthz?x=1").status() == 200
    expect post_login("/login?x=1", "ann", password_of("ann")).status() == 200
  })
}

const public_paths: List<Text> = ["/join", "/login", "/healthz"]
const filters: List<Text> = ["longer_than_us", "stalled", "lost", "rolled_back", "script_id"]

// No parameter can be "x". So a route has to refuse that whether it takes the parameter or not, and
// any other reply means that it was ignored. The routes are the server's own, so a new one is
// tried.
test "no route that needs a token ignores a query parameter" {
  with_server(() => {
    ann = join("ann")
    play_run(ann, add_script(ann), 1)
    before = (ann.get("/scripts").body, ann.get("/runs").body)
    names = filters + ["order", "limit", "seed", "id", "Stalled", "stalled[]"]
    queries = names.map(name => "{name}=x") + filters.map(name => "{name}=") + filters + ["other"]
    routes = served_routes().filter(((_, pattern)) => not public_paths.has(pattern))
    expect routes.size >= 15
    for (method, pattern) in routes {
      path = fill_in_path(pattern, ["1"])[0]
      for query in queries {
        expect_refused(ann.call(method, "{path}?{query}", ""), query.cut('=').0)
      }

      // The library's own refusal of a cursor names it only in the message.
      cursor = ann.call(method, "{path}?after=x", "")
      expect cursor.status() == 400 and cursor.text_at("message").contains("after")
      expect anonymous().call(method, "{path}?other=x", "").status() == 401
    }

    expect (ann.get("/scripts").body, ann.get("/runs").body) == before
  })
}
