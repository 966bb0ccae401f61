// Four of the helpers are called as `lab.join` and so on, since the handlers have their names.
import json
import server/scenarios { anonymous, as_user }
import ./lab {
  add_script, clash_totals, expect_totals, fresh_password, password_of, post_login, post_run,
  when_done, with_runs_held, with_server,
}

with lab

test "a name can only join once" {
  with_server(() => {
    expect post_login("/join", "ann", password_of("ann")).text_at("name") == "ann"
    expect post_login("/join", "ann", password_of("ann")).status() == 409
  })
}

test "logging in takes the password, and logging out ends just that session" {
  with_server(() => {
    (first, second) = (lab.join("ann"), lab.log_in("ann"))
    expect post_login("/login", "ann", "a wrong guess").status() == 401
    expect first.post("/logout", "").status() == 204
    expect first.post("/logout", "").status() == 401
    expect second.post("/logout", "").status() == 204
  })
}

test "leaving takes the password" {
  with_server(() => {
    ann = lab.join("ann")
    expect lab.leave(ann, "bo").status() == 403
    expect ann.delete("/me").status() == 403
    expect lab.leave(ann, "ann").status() == 204
    expect ann.get("/scripts").status() == 401
    expect post_login("/login", "ann", password_of("ann")).status() == 401
  })
}

test "a new password ends the old one and every earlier token, and the work goes on" {
  with_server(() => {
    (first, second, bo) = (lab.join("ann"), lab.log_in("ann"), lab.join("bo"))
    var ann = anonymous()
    with_runs_held(() => {
      _ = post_run(first, add_script(first), 5000)
      ann = as_user("ann").with_login(lab.change_password(first, password_of("ann")))
      expect ann.get("/runs/1").text_at("status") == "running"
      expect first.get("/scripts").status() == 401 and second.get("/scripts").status() == 401
    })

    expect post_login("/login", "ann", password_of("ann")).status() == 401
    again = as_user("ann").with_login(post_login("/login", "ann", fresh_password))
    expect again.get("/scripts").text_at("items.0.name") == "clash"
    expect_totals(when_done(ann, 1), clash_totals)
    expect bo.get("/scripts").status() == 200
  })
}

test "a new password may be the old one, which just ends every earlier token" {
  with_server(() => {
    earlier = lab.join("ann")
    changed = lab.change_password(earlier, password_of("ann"), password_of("ann"))
    expect changed.status() == 200
    expect as_user("ann").with_login(changed).get("/scripts").status() == 200
    expect earlier.get("/scripts").status() == 401
    expect post_login("/login", "ann", password_of("ann")).status() == 200
  })
}

test "a change of password that's refused changes nothing" {
  with_server(() => {
    (first, second) = (lab.join("ann"), lab.log_in("ann"))
    expect lab.change_password(anonymous(), password_of("ann")).status() == 401
    for wrong in [
      lab.change_password(first, "a wrong guess"),
      first.post("/password", json.object().put("new_password", fresh_password).finish()),
    ] {
      expect wrong.status() == 403 and wrong.text_at("error") == "bad_password"
    }

    for weak in ["abc", "", "1234567", "password", "long ".repeat(1000)] {
      expect post_login("/join", "bo", weak).status() == 400
      expect lab.change_password(first, password_of("ann"), weak).status() == 400
    }

    for client in [first, second, lab.log_in("ann")] {
      expect client.get("/scripts").status() == 200
    }

    expect post_login("/login", "ann", fresh_password).status() == 401
  })
}

test "a new password is refused just when joining under that name would refuse it" {
  (name, password) = each(
    ("annabelle", "annabelle"),
    ("annabelle", " aNNABELLE "),
    ("Émilie-Zoë", "e\u{301}milie-zoe\u{308}"),
    ("straßenbahn", "STRASSENBAHN"),
    ("Émilie-Zoë", "emilie-zoe"),
    ("annabelle", "annabelle2"),
    ("annabelle", "a \u{0} in the middle"),
  )

  with_server(() => {
    joined = post_login("/join", name, password)
    if joined.status() == 200 {
      body = json.object().put("password", password).finish()
      expect as_user("first").with_login(joined).call("DELETE", "/me", body).status() == 204
    }

    engineer = lab.join(name)
    expect lab.change_password(engineer, password_of(name), password).status() == joined.status()
    if joined.status() != 200 {
      for client in [engineer, lab.log_in(name)] { expect client.get("/scripts").status() == 200 }
    }
  })
}
