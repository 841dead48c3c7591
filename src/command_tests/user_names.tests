// User names that are written in several ways, or are blank.
import server/scenarios { FakeResponse, Peers, write_file }
import /src/app { Account }
import /src/directory { Members }
import /src/main { with_servers }
import ./harness { dry_run_now, expect_log, held_first, held_over, next_hour, too_many }
import ./servers { enabled_users, page_of, set_by_hand, set_up, usual_servers }

with scenarios, Peers = usual_servers()

test "Turkish names match in any case, and other accents tell names apart" {
  with_servers(() => {
    set_up(eng: ["YILMAZ", "Işık", "İpek", "ÇELİK", "jose"], accounts: [
      "Yılmaz", "ışık", "ipek", "Çelik", "josé",
    ])
    expect_log(next_hour(), 0, [held_first(`"josé"`), "created jose"])
    expect_log(next_hour(), 0, [`disabled "josé"`])
    expect enabled_users() == ["Yılmaz", "ışık", "ipek", "Çelik", "jose"]
  })
}

test "--keep spares a Turkish name in another case, and two spellings get one account" {
  with_servers(() => {
    set_up(eng: ["ann", "ışık", "IŞIK"], accounts: ["ann", "Yılmaz"])
    kept = `held back "Yılmaz": absent, but named by --keep`
    expect_log(next_hour("--keep YILMAZ eng"), 0, [kept, `created "ışık"`])
    expect_log(next_hour("--keep YILMAZ eng"), 0, [kept])
  })
}

test "two accounts of one person each count toward the limit, and both are enabled again" {
  with_servers(() => {
    set_up(eng: ["ann"], accounts: ["ann", "bob", "Bob"])
    expect_log(next_hour(), 0, [held_first("bob"), held_first("Bob")])
    held = [held_over("bob"), held_over("Bob")]
    expect_log(next_hour("--max-disable 1 eng"), 4, [too_many(2, 1)] + held)
    expect_log(next_hour("--max-disable 2 eng"), 0, ["disabled bob", "disabled Bob"])

    Peers.groups["eng"].users.push("BOB")
    expect_log(next_hour(), 0, ["enabled bob", "enabled Bob"])
  })
}

test "a state folder from when ı and İ were letters of their own keeps all that it has" {
  with_servers(() => {
    set_up(eng: ["İpek", "ışık", "ed", "di"], accounts: ["Yılmaz", "cy", "İpek"])
    set_by_hand("İpek", is_enabled: false)
    since = "2027-01-01T08:00:00.000Z"
    write_file(
      "state/absences.json",
      `{"stet_version":3,"absences":{"id-Yılmaz":{"user":"Yılmaz","since":"`
        + since
        + `"},`
        + `"id-cy":{"user":"cy","since":"`
        + since
        + `"}}}`,
    )
    write_file(
      "state/disabled.json",
      `{"accounts":{"id-İpek":{"user":"İpek","disabled_at":"` + since + `"}}}`,
    )
    write_file(
      "state/stuck.json",
      `{"changes":[{"create":"ışık"},{"enable":["id-İpek","i\u0307pek"]},{"create":"ed"},`
        + `{"disable":["id-Yılmaz","yılmaz"]}]}`,
    )
    expect_log(next_hour("--enable-within 400d eng"), 0, [
      "disabled cy",
      "created di",
      `created "ışık"`,
      `enabled "İpek"`,
      "created ed",
      `disabled "Yılmaz"`,
    ])
  })
}

test "a blank name in the directory gets no account" {
  with_servers(() => {
    set_up(eng: ["ann", "", "   ", "di"], accounts: ["ann"])
    expect_log(dry_run_now(), 0, ["would create di"])
    expect_log(next_hour(), 0, ["created di"])
    expect enabled_users() == ["ann", "di"]
  })
}

test "an account with a blank name is absent like any other" {
  with_servers(() => {
    set_up(eng: ["ann", "", "   "], accounts: ["ann", ""])
    expect_log(next_hour(), 0, [held_first(`""`)])
    expect_log(next_hour(), 0, [`disabled ""`])
  })
}

// ## Generated blank names

table Space   | text: Str {
  plain       | " "
  tab         | "\t"
  newline     | "\n"
  no_break    | "\u{a0}"
  ideographic | "\u{3000}"
}

fn blank(spaces: [Space]) -> Text { spaces.map(space => space.text).join("") }

test "a blank name never starts, keeps or restores an account, or ends an absence" (
  listed: List<Space>,
  in_app: List<Space>,
  is_in_subgroup: Bool,
) {
  with_servers(() => {
    set_up(eng: ["ann"], accounts: ["ann"])
    Peers.groups["eng"].groups = ["ops"]
    Peers.groups["ops"] = Members {}
    group = if is_in_subgroup { "ops" } else { "eng" }
    pages: List<FakeResponse> = [page_of(["ann"], next: 1), page_of([blank(listed)])]
    Peers.pages[group] = pages
    expect_log(next_hour(), 0, [])

    Peers.accounts.push(Account { id: "7", user: blank(in_app), is_enabled: true })
    expect next_hour().exit_code == 0
    for (status, exit_code) in [(206, 3), (200, 0)] {
      Peers.pages[group][1].status = status
      expect dry_run_now().exit_code == exit_code
    }

    for _ in 0..2 {
      expect next_hour().exit_code == 0 and enabled_users() == ["ann"]
    }
  })
}
