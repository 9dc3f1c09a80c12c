import ./abbreviations
import ./address { Address }

// Each person is written as title/first/last/suffix/nickname, with a ~ in front if they're
// informal.
fn greet(written: Str) -> Text {
  home = Address {
    street: "1 ELM ST",
    apartment: "",
    city: "TROY",
    state: "",
    postcode: "1",
    country: "",
  }

  people = written.words().map(person => {
    parts = "{person.trim_prefix("~")}////".split('/').map(part => "{part}")
    Member {
      row: 2,
      name: Name {
        title: parts[0],
        first: parts[1],
        last: parts[2],
        suffix: parts[3],
        nickname: parts[4],
      },
      address: home,
      door: home.door(abbreviations.Abbreviations.built_in()),
      wants_separate: false,
      is_informal: person.starts_with("~"),
      cells: [],
    }
  })

  greeting(people)
}

test greet {
  "Dr./Ann/Lee"                  => "Dear Dr. Lee"
  "/Ann/Lee"                     => "Dear Ann Lee"
  "/Cher"                        => "Dear Cher"
  "Sister/Mary"                  => "Dear Sister Mary"
  "~Dr./Ann/Lee"                 => "Dear Ann"
  "~/Robert/Lee//Bob"            => "Dear Bob"
  "/Robert/Lee//Bob"             => "Dear Robert Lee"
  "~Dr.//Lee"                    => "Dear Dr. Lee"
  "Mr./Bob/Lee Mrs./Ann/Lee"     => "Dear Mr. and Mrs. Lee"
  "Dr./Ann/Lee Mr./Cy/Ray"       => "Dear Dr. Lee and Mr. Ray"
  "Dr./Ann/Lee /Bob/Lee"         => "Dear Dr. Lee and Bob Lee"
  "/Ann/Lee /Bob/Lee /Cy/Lee"    => "Dear Ann, Bob and Cy Lee"
  "/Ann/Lee /Bob/Ray /Cy/Lee"    => "Dear Ann Lee, Bob Ray and Cy Lee"
  "~/Ann/Lee ~/Bob/Lee ~/Cy/Ray" => "Dear Ann, Bob and Cy"
  "~Ms./Ann/Lee Mr./Cy/Ray"      => "Dear Ms. Lee and Mr. Ray"
  "Mr./Bob/Lee Mr/Cy/Lee"        => "Dear Mr. Bob Lee and Mr Cy Lee"
  "~/Al/Lee ~/Al/Ray"            => "Dear Al Lee and Al Ray"
  "~/Al/Lee ~/Al/Lee/Jr."        => "Dear Al Lee and Al Lee Jr."
}
