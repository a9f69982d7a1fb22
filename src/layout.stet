// What a job's records look like: which of them are partners, and how two partners differ.
import json
import ./difference { Difference }
import ./field { Field, Value }
import ./side { Side }

pub type FieldName = Text where 1 <= it.size <= 64
pub type KeyFields = List<FieldName> where 1 <= it.size <= 16

// Each field's text, as it was sent.
pub type Record = Map<FieldName, Text>

// A field that isn't listed is still compared, as text, so that leaving one out hides nothing.
pub data Layout { key: KeyFields, fields: Map<FieldName, Field> }

// Two layouts that differ only in spelling out a default are equal after this.
pub fn Layout.with_defaults(self) -> Layout {
  Layout {
    ..self,
    fields: Map.of_pairs(@fields.map((name, field) => (name, field.with_defaults()))),
  }
}

// A field that the record lacks is blank, since a fixed-width file can't tell the two apart.
pub fn Layout.value(self, side: Side, record: Record, name: Str) -> Value {
  sent = record.get(name) else return :blank
  (@fields.get(name) else Field.text).normalize(side, sent)
}

// The key's normalized parts, as a JSON list, so that "a", "bc" isn't the same key as "ab", "c".
pub fn Layout.key_of(self, side: Side, record: Record) -> Text {
  // Each part can be read back, so records that share a key show the same in every part of it.
  claim json.try_decode<List<Text>>(result) is some(parts)
    and parts.size == @key.size
    and every at, name in @key { parts[at] == @shown_value(side, record, name) }

  json.encode(@key.map(name => @shown_value(side, record, name)))
}

fn Layout.shown_value(self, side: Side, record: Record, name: Str) -> Text {
  "{@value(side, record, name)}"
}

// The result is in the order of the fields' names, whatever order they were sent in.
pub fn Layout.differences(self, legacy: Record, replacement: Record) -> List<Difference> {
  // Records match only if they agree on every field that either of them has.
  claim if result.is_empty() {
    every name, _ in legacy { @agrees_on(name, legacy, replacement) }
      and every name, _ in replacement { @agrees_on(name, legacy, replacement) }
  }

  // No difference is made up, and each has the kind and the gap of its field's two values.
  claim every found in result { not @agrees_on(found.field, legacy, replacement) }
  claim every found in result {
    found.describes(
      @value(:legacy, legacy, found.field),
      @value(:replacement, replacement, found.field),
    )
  }

  // None is left out, or accepting the others would let it through.
  claim every name: FieldName {
    @agrees_on(name, legacy, replacement) or any found in result { found.field == name }
  }

  names = legacy.keys() + replacement.keys().filter(name => not legacy.has(name))
  var found = names.filter_map(name => {
    difference.between(name, @value(:legacy, legacy, name), @value(:replacement, replacement, name))
  })

  // A field that neither record has is blank in both.
  prove every name: FieldName { names.has(name) or @agrees_on(name, legacy, replacement) }
  prove every name in names {
    @agrees_on(name, legacy, replacement) or any each in found { each.field == name }
  }

  found.sort_by(each => each.field[..])
  found
}

spec fn Layout.agrees_on(self, name: Str, legacy: Record, replacement: Record) -> Bool {
  @value(:legacy, legacy, name) == @value(:replacement, replacement, name)
}
