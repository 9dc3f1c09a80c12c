// The terms that the claims in members.stet use. They're kept apart from the code that they check.
part of members

pub spec fn typed_name(list: Roster, record: Record) -> Name {
  Name {
    title: list.cell(record, :title),
    first: list.cell(record, :first_name),
    last: list.cell(record, :last_name),
    suffix: list.cell(record, :suffix),
    nickname: list.cell(record, :nickname),
  }
}

pub spec fn typed_address(list: Roster, record: Record) -> address.Typed {
  address.Typed {
    street: list.cell(record, :street),
    street_2: list.cell(record, :street_2),
    unit: list.cell(record, :unit),
    city: list.cell(record, :city),
    state: list.cell(record, :state),
    postcode: list.cell(record, :postcode),
    country: list.cell(record, :country),
  }
}

pub spec fn home_in(list: Roster, record: Record, table: Abbreviations) -> Address {
  address.tidy(typed_address(list, record), table)
}

pub spec fn place_in(list: Roster, record: Record, table: Abbreviations) -> Place {
  Place.of(list.cell(record, :last_name), home_in(list, record, table).door(table))
}

pub spec fn has_house_number(list: Roster, record: Record) -> Bool {
  prose.has_digit(list.cell(record, :street)) or prose.has_digit(list.cell(record, :street_2))
}

pub spec fn has_no_errors(list: Roster, record: Record) -> Bool {
  every field: Field {
    field is :separate | :greeting_style
      or not placeholders.is_spreadsheet_error(list.cell(record, field))
  }
}

pub spec fn is_unknown_part(list: Roster, record: Record, field: Field) -> Bool {
  field.is_in_address() and placeholders.is_unknown(list.cell(record, field))
}

// Only a plain no, or an empty cell, lets someone share a letter.
pub spec fn agrees_to_share(list: Roster, record: Record) -> Bool {
  list.cell(record, :separate).lower_ascii() is "" | "no" | "n" | "false" | "0"
}

// Whether all that's known of a member comes from this record.
pub spec fn is_read_from(
  member: Member,
  list: Roster,
  record: Record,
  table: Abbreviations,
) -> Bool {
  member.row == record.row
    and member.cells == record.cells
    and member.name == typed_name(list, record)
    and member.address == address.tidy(typed_address(list, record), table)
    and member.door == member.address.door(table)
    and member.wants_separate == not agrees_to_share(list, record)
    and member.is_informal == (list.cell(record, :greeting_style).lower_ascii() == "informal")
}

// Whether a member comes from one of the list's records, which has no fault.
pub spec fn is_listed(member: Member, list: Roster, table: Abbreviations) -> Bool {
  any record in list.records {
    is_read_from(member, list, record, table) and is_faultless(list, record, table)
  }
}

pub spec fn is_faultless(list: Roster, record: Record, table: Abbreviations) -> Bool {
  opaque

  every reason: Reason { not has_fault(list, record, table, reason) }
}

// Whether a record has this fault, whatever else is on the list.
pub spec fn has_fault(list: Roster, record: Record, table: Abbreviations, reason: Reason) -> Bool {
  name = typed_name(list, record)
  home = address.tidy(typed_address(list, record), table)
  match reason {
    :wrong_cell_count(found, expected) =>
      found == record.cells.size and expected == list.columns.size and found != expected
    :leftover_blank(value) => (value.has('{') or value.has('}'))
      and any field: Field { list.cell(record, field) == value }
    :placeholder(field, value) => value == list.cell(record, field)
      and (is_unknown_part(list, record, field)
        or (field.is_in_name() and placeholders.is_spreadsheet_error(value)))
    :no_name => name.first == "" and (name.title == "" or name.last == "")
    :missing("street") => home.street == ""
    :missing("city") => home.city == ""
    :missing("postcode") => home.postcode == ""
    :no_house_number => not has_house_number(list, record) and agrees_to_share(list, record)
    :not_understood("separate", value, _) => value == list.cell(record, :separate)
      and not agrees_to_share(list, record)
      and value.lower_ascii() is not "yes" | "y" | "true" | "1" | "x"
    :not_understood("greeting_style", value, _) => value == list.cell(record, :greeting_style)
      and value.lower_ascii() is not "" | "formal" | "informal"
    else => false
  }
}

pub proof fn faultless_is_sound(list: Roster, record: Record, table: Abbreviations) {
  require is_faultless(list, record, table)
  claim has_no_errors(list, record)
  claim has_house_number(list, record) or not agrees_to_share(list, record)

  prove not has_fault(list, record, table, :no_house_number)
  prove every field: Field {
    not has_fault(list, record, table, :placeholder(field, list.cell(record, field)))
  }
}

// Claims use this for `Member.identity`, so that proofs can match a member with their record.
pub spec fn person_of(member: Member) -> Identity { Identity.of(member.name, member.door) }

pub spec fn person_in(list: Roster, record: Record, table: Abbreviations) -> Identity {
  Identity.of(
    typed_name(list, record),
    address.tidy(typed_address(list, record), table).door(table),
  )
}
