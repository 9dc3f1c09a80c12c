import ./samples

fn why_held(row: Str) -> Text {
  samples.screened([row]).held.map(record => record.reason.explanation()).join("")
}

test why_held {
  ",Ann,Lee,1 Elm St,,Troy,12180,,,"            => ""
  ",Cher,,1 Elm St,,Troy,12180,No,Formal,"      => ""
  "Dr.,,Lee,1 Elm St,,Troy,12180,Y,informal,"   => ""
  ",,Lee,1 Elm St,,Troy,12180,,,"               => "a greeting needs a first name, or a title and a last name"
  ",Ann,Lee,.,4,Troy,12180,,,"                  => "the address has no street"
  ",Ann,Lee,Elm St,4,Troy,12180,no,,"           => "the address has no house number"
  ",Ann,Lee,General Delivery,,Troy,12180,yes,," => ""
  ",Ann,Lee,5th Ave,,Troy,12180,,,"             => ""
  ",Ann,Lee,1 Elm St,,,12180,,,"                => "the address has no city"
  ",Ann,Lee,1 Elm St,,Troy, ,,,"                => "the address has no postcode"
  ",Ann,Lee,1 Elm St,,Troy,12180,pls,,"         => `separate is "pls", but has to be yes, no or empty`
  ",Ann,Lee,1 Elm St,,Troy,12180,,hi,"          => `greeting_style is "hi", but has to be formal, informal or empty`
  ",Ann,Lee,1 Elm St, Apt 4,,Troy,12180,,,"     => "the row has 11 cells, but there are 10 columns"
  `,{first},Lee,1 Elm St,,Troy,12180,,,`        => `"{first}" has a brace, so it looks like an unfilled blank`
  "Ann"                                         => "the row has 1 cell, but there are 10 columns"
}

test "each way of asking for separate mail is heard" {
  answer = each("yes", "YES", "y", "True", "1", "x")
  expect samples.screened([",Ann,Lee,1 Elm St,,Troy,12180,{answer},,"]).members[0].wants_separate
}
