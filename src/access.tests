import server/access_test { Customer }
import server/scenarios { Reply, TestClient, anonymous }
import server/two_worlds
import ./helpers { clash }
import ./lab {
  add_script, change_password, eventful, join, leave, log_in, password_of, play_run, with_server,
}
import ./script { Script }

with lab

fn set_up_engineer(name: Str) -> Customer {
  (engineer, spare) = (join(name), log_in(name))

  // An outcome has no text, so only its seed can show whose it is.
  first_seed = 123_456_789 * Int(name.bytes[0])
  for _ in 0..2 {
    play_run(engineer, add_script(engineer, name), 3, first_seed)
  }

  for list in ["/scripts", "/runs"] {
    _ = engineer.get("{list}?after={engineer.get("{list}?limit=1").text_at("next")}")
  }

  _ = leave(join("{name}2"), "{name}2")
  _ = change_password(join("{name}3"), password_of("{name}3"))
  Customer { people: [engineer, spare] }
}

// This finds each route by itself, and fails if one engineer can see or change another's data.
test "each route keeps engineers apart" {
  set_time_limit(5m)
  access_test.run(with_server, set_up_engineer, [
    :shared_input("GET /scripts/:id/traces/:seed", "seed"),  // A seed is nobody's.
  ])
}

// Saves a script and plays it. Runs of different sizes also start from different seeds.
fn do_work(engineer: TestClient, name: Str, given: Script, seed_count: Int) -> Reply {
  play_run(engineer, add_script(engineer, name, given), seed_count, first_seed: seed_count)
}

const searches: List<Text> = [
  "/scripts?limit=1", "/runs?limit=1", "/runs?script_id=2",
  "/runs/2/outcomes?stalled=true&order=longest", "/runs/2/outcomes.csv?longer_than_us=100",
  "/runs/2/outcomes?lost=false&rolled_back=true",
]

test "no reply to anyone else depends on what's in an engineer's script or run" {
  set_time_limit(5m)
  two_worlds.run(with_server, worlds => {
    (ann, bo) = (join("ann"), join("bo"))
    _ = do_work(bo, "mine", clash, 2)
    _ = worlds.secretly_either(
      owner: ann,
      outsiders: [bo, anonymous()],
      () => do_work(ann, "mine", clash, 3),
      () => do_work(ann, "secret", eventful(), 5),
    )
    _ = change_password(bo, "a wrong guess")
    worlds.also_get(searches)
  })
}

// Ids are counted across the whole lab, so a new one shows how many have been made (NOTES.md).
test "nobody else can tell that an engineer has a script or a run, but for a gap in new ids" {
  set_time_limit(5m)
  two_worlds.run(
    with_server,
    worlds => {
      (ann, bo) = (join("ann"), join("bo"))
      _ = do_work(bo, "mine", clash, 2)
      _ = worlds.secretly(
        owner: ann,
        outsiders: [bo, anonymous()],
        () => do_work(ann, "secret", eventful(), 5),
      )
      _ = change_password(bo, "a wrong guess")
      worlds.also_get(searches)
    },
    except: ["POST /scripts", "POST /scripts/:id/runs"],
  )
}
