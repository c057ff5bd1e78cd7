import tasks
import server/scenarios {
  Reply, TestClient, anonymous, as_user, checkpoint, count_files_containing, kill, start, wait,
}
import ./account { joined, signed_in, who_signs_in }
import ./library_cards { another_accounts, holder, put_card }
import ./main { play }
import ./people { id_of, invited, listed }
import ./roles { Role }

with scenarios

// Returns its code.
pub fn make_slip(number: Str) -> Text { signed_in("admin").send(Server.slips.make(number)) }

pub fn post_slip(
  number: Str,
  code: Str,
  name: UserName? = none,
  password: Str = "a-password",
) -> Reply {
  anonymous().post_call(Server.slips.redeem(number, code, name, password))
}

pub fn joined_by_slip(name: Str, number: Str) -> TestClient {
  as_user(name).with_login(post_slip(number, make_slip(number), UserName.of(name)))
}

// Whether the reply is just what a made-up code for an unknown card gets.
pub fn is_bad_code(reply: Reply) -> Bool {
  usual = post_slip("NOSUCHCARD", "NOSUCHCODE")
  usual.contains("That code doesn't work") and (reply.status(), reply.body) == (400, usual.body)
}

test "a slip makes a patron with no email, who signs in by card and stays a patron" {
  play(() => {
    ((lee, _), admin) = (invited("lee", :librarian), signed_in("admin"))
    since = checkpoint()
    code = lee.send(Server.slips.make("2100 1234-5678"))
    bo = as_user("bo").with_login(post_slip("210012345678", code, "Bo"))
    expect bo.send(Server.account.me()).role is :patron
    kill()
    start([])
    expect who_signs_in("2100-1234-5678") == "Bo"
    person = listed(lee, "bo")
    expect person.card_number == "210012345678" and person.email is none
    expect is_bad_code(post_slip("210012345678", code, "Bo again", "another-password"))

    for role in [Role.librarian, Role.admin] {
      expect admin.send(Server.people.set_role(person.id, role)) fails e
        and e.message == "An account with no email can't be a librarian or an admin."
    }

    expect listed(lee, "bo").role is :patron
    wait(1m)
    expect since.outgoing_calls("MAIL").is_empty()
    expect not since.was_logged(code) and not since.was_logged("210012345678")
    expect count_files_containing(code) == 0
  })
}

test "an older slip, another card's and one that's 7 days old are refused in the same words" {
  play(() => {
    (first, second, _) = (make_slip("ab12"), make_slip("AB-12"), make_slip("AB13"))
    expect is_bad_code(post_slip("AB12", first, "Bo"))
    for number in ["AB13", "AB14", "123"] { expect is_bad_code(post_slip(number, second, "Bo")) }
    expect is_bad_code(post_slip("AB12", "", "Bo"))
      and is_bad_code(post_slip("AB12", first, none, "x"))
    if each(true, false) {
      wait(7 * 24h)
      expect is_bad_code(post_slip("AB12", second, "Bo"))
    } else {
      wait(7 * 24h - 1m)
      typed: Text = " {second[..4].lower_ascii()}-{second[4..8]} {second[8..]}"
      expect post_slip("a b-12", typed, "Bo").status() == 200
    }
  })
}

test "leading zeros count, and only a librarian makes a slip, for a real number" {
  play(() => {
    expect is_bad_code(post_slip("1234", make_slip("01234"), "Bo"))
    (bo, _) = (joined_by_slip("bo", "01234"), joined_by_slip("cy", "1234"))
    expect who_signs_in("01234") == "bo" and who_signs_in("1234") == "cy"
    for typed in ["123", "1".repeat(21), "ann@example.com"] {
      expect make_slip(typed) fails e and e.field == "number"
    }

    expect bo.send(Server.slips.make("9999")) fails e and e.kind is :forbidden
    expect anonymous().send(Server.slips.make("9999")) fails e and e.kind is :signed_out
  })
}

test "a missing name or a weak password leaves the slip usable" {
  play(() => {
    code = make_slip("1234")
    expect post_slip("1234", code).text_at("field") == "name"
    expect post_slip("1234", code, "Bo", "short").text_at("field") == "password"
    expect post_slip("1234", code, "Bo").status() == 200
  })
}

test "no slip is made or used for an account that has an email" {
  play(() => {
    (_, code) = (joined("cy"), make_slip("5555"))
    put_card(signed_in("admin"), "cy", "5555")
    expect make_slip("5555") fails e and e.field == "number"
    expect is_bad_code(post_slip("5555", code, each(none, some("Mal")), "another-password"))
    expect who_signs_in("5555") == "cy"
  })
}

test "a new card gets one account, from two computers or a computer and the desk at once" {
  is_against_desk = each(false, true)
  play(() => {
    simulate(only: [], () => {
      (lee, _, code) = (signed_in("admin"), joined("di"), make_slip("8888"))
      putting = Server.library_cards.put_on(holder(lee, "di"), "8888")
      (first, second) = tasks.all(
        () => post_slip("8888", code, "Bo"),
        () => {
          if is_against_desk { lee.post_call(putting) } else { post_slip("8888", code, "Cy") }
        },
      )

      expect [first.status(), second.status()].sorted() == [200, 400]
      if first.status() == 400 { expect is_bad_code(first) }
      if second.status() == 400 {
        expect is_bad_code(second) or second.contains(another_accounts)
      }

      winner = if first.status() == 200 { "Bo" } else if is_against_desk { "di" } else { "Cy" }
      everyone = lee.send(Server.people.list())
      expect everyone.filter(it => it.card_number == "8888").map(it => it.name) == [winner]
      expect everyone.size == if winner == "di" { 2 } else { 3 }
    })
  })
}

test "joining by a slip saves all of the account or none, even if the server crashes" {
  set_time_limit(2m)
  play(() => {
    code = make_slip("1234")
    _ = simulate(() => post_slip("1234", code, "Bo"))
    has_joined = who_signs_in("1234") == "Bo"
    expect (post_slip("1234", code, "Bo").status() == 200) == not has_joined
    everyone = signed_in("admin").send(Server.people.list())
    expect everyone.map(it => (it.name, it.card_number)) == [("Admin", none), ("Bo", some("1234"))]
  })
}
