// Engineers' accounts: joining, logging in and out, changing a password, and leaving.
import error
import unicode
import server/account
import server/db
import server/http { Anyone, NoLimit, Request, Response, SignedIn }
import server/members
import server/verbs { Verbs }
import ./access
import ./database { accounts }

pub fn add_routes(edit router: http.Router<Text>) {
  router.write("POST /logout", log_out)

  // Hashing a password needs a longer time limit.
  router.with(members.slow, group => {
    group.write("POST /join", join)
    group.write("POST /login", log_in)
    group.write("POST /password", change_password)
    group.write("DELETE /me", leave)
  })
}

// server/members limits the rate of these two itself.
fn join(_: Anyone<NoLimit>, request: Request) -> Response {
  members.sign_up_by_name(request, accounts)
}

fn log_in(_: Anyone<NoLimit>, request: Request) -> Response {
  members.log_in_by_name(request, accounts)
}

fn log_out(engineer: SignedIn<Text>, request: Request) -> Response {
  members.log_out(request, engineer, accounts)
}

// This ends all of their sessions, and the library adds a new one's token to the reply.
fn change_password(engineer: SignedIn<Text>, request: Request) -> Response {
  current = account.password_if_sent(request)
  wanted = account.password_in(request, "new_password")
  wanted_key = new_password_as_name(request)
  members.new_password(request, engineer, current, wanted, accounts, (_, member) => {
    // Joining has this rule, but `new_password` doesn't. Failing here undoes the change.
    if wanted_key == unicode.name_key(member.name) {
      fail error.bad_request(
        "the password can't be the name that you sign in with",
        code: "bad_password",
      )
    }

    member.to_response()
  })
}

// It's none if the password has a NUL, which `text_in` refuses and no name has.
fn new_password_as_name(request: Request) -> Text? {
  typed = account.text_in(request, "new_password") catch error.Error { status: 400, .. } {
    return none
  }

  unicode.name_key(typed)
}

// This deletes all of their work, so a stolen token alone isn't enough.
fn leave(engineer: SignedIn<Text>, request: Request) {
  password = account.password_if_sent(request)
    else fail error.forbidden("the password is wrong", code: "bad_password")
  members.confirm_password(request, engineer, password, accounts)
  db.transaction(tx => access.delete_account(edit tx, engineer))
}
