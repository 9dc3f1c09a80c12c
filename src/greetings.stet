// Names the people whom a letter is for.
import ./members { Member, Name }
import ./prose

pub type Style =
  | informal  // Ann and Bob
  | titled    // Dr. and Mr. Lee
  | full      // Dr. Ann Lee and Mr. Bob Lee

// Chooses the most familiar style that everyone accepts, and that tells them all apart.
pub fn style_for(people: [Member]) -> Style {
  // Nobody is greeted by their first name alone unless they asked to be.
  claim if result is :informal {
    every person in people { person.is_informal }
  }

  is_welcome = people.all(person => person.is_informal and familiar_name(person.name) != "")
  if is_welcome and tells_apart(:informal, people) { return :informal }
  if tells_apart(:titled, people) { :titled } else { :full }
}

fn tells_apart(style: Style, people: [Member]) -> Bool {
  keys = people.map(person => prose.name_key(name_in(style, person.name)).replace(" ", ""))
  Set.of(keys).size == people.size
}

fn familiar_name(name: Name) -> Str {
  if name.nickname == "" { name.first } else { name.nickname }
}

fn name_in(style: Style, name: Name) -> Text {
  match style {
    :informal => familiar_name(name)
    :titled if name.title != "" and name.last != "" => "{name.title} {name.last}"
    :titled | :full => name.full()
  }
}

// Names everyone, in the list's order. A last name that they all have is said once, where that
// reads well.
pub fn names(style: Style, people: [Member]) -> Text {
  require people.size > 0

  last = people[0].name.last
  if last != "" and people.all(person => person.name.last == last) {
    if style is :titled and people.all(person => person.name.title != "") {
      return "{prose.listed(people.map(person => person.name.title))} {last}"
    }

    if style is not :informal
        and people.all(person => person.name.title + person.name.suffix == "") {
      return "{prose.listed(people.map(person => person.name.first))} {last}"
    }
  }

  prose.listed(people.map(person => name_in(style, person.name)))
}

pub fn greeting(people: [Member]) -> Text { "Dear {names(style_for(people), people)}" }
