// Reads a contract from JSON, and refuses the slips that a Contract's own rules can't see.
import error
import json
import ./animal_range
import ./contract { Contract }
import ./thousands { Quantity }
import ./units { Weight }

// The checks are made in this order, and the first to fail is reported.
pub fn read_contract(text: Str) -> Contract {
  // A Contract doesn't keep how its figures were written, or which were left out. A repeated field
  // is left for decoding to refuse, since that names it.
  written = json.parse_with(text, json.Options { allow_duplicates: true })

  // This comes first, since a figure that's misread may break other rules too.
  refuse_thousands_marks(written.root())

  // An unknown field is refused, since a misspelled "freight" or "slide" would change the proceeds.
  contract = json.decode_strict<Contract>(text)

  for levy in written.at("levies").as_list() else json.no_items { refuse_empty_levy(levy) }
  refuse_mixed_parts(written.at("payments"))
  for lot in written.at("lots").items() {
    refuse_mixed_parts(lot.at("payments"))
    refuse_target_out_of_range(lot.at("slide"))
  }

  contract
}

// allow(may-not-terminate): it walks a parsed text, whose depth the parser limits.
fn refuse_thousands_marks(node: json.Node) {
  match node.value() {
    :list(items) => for item in items { refuse_thousands_marks(item) }
    :object(members) => for member in members {
      if quantity_in(member.name) is some(quantity) {
        (:number(figure) | :text(figure)) = member.value.value() else continue
        if thousands.refusal(figure, quantity) is some(reason) {
          fail error_at(member.value, reason)
        }
      } else {
        refuse_thousands_marks(member.value)
      }
    }
    else => {}
  }
}

// The fields whose thousands mark could pass for a decimal mark.
table quantity_in(field: Str) -> Quantity? {
  "target_kg" or "tolerance_kg" => :weight
  "freight" or "bonus_per_head" or "per_head" or "per_lot" or "exempt" => :money
  "price_per_kg" or "discount_per_kg_over" or "premium_per_kg_under" or "max_change" => :price
  else                          => none
}

// Each part that's left out is read as 0, so such a levy would silently go uncharged.
fn refuse_empty_levy(levy: json.Node) {
  if not ["percent", "per_head", "per_lot"].any(part => levy.at(part).has_value()) {
    fail error_at(levy, "give percent, per_head or per_lot")
  }
}

// A `parts` that's left out is read as 1, which beside a 40 would be next to nothing.
fn refuse_mixed_parts(terms: json.Node) {
  if not terms.has_value() { return }  // A lot needn't have its own.

  gives_parts = terms.items().map(payment => payment.at("parts").has_value())
  if gives_parts.has(true) and gives_parts.has(false) {
    fail error_at(terms, "give parts for every payment, or for none")
  }
}

// A target that's the whole lot's weight would make every animal look light.
fn refuse_target_out_of_range(slide: json.Node) {
  if not slide.has_value() { return }

  target = slide.at("target_kg")
  if not animal_range.could_weigh(1, target.decode<Weight>()) {
    fail error_at(target, "must be {animal_range.in_words}, since it's for one animal")
  }
}

fn error_at(node: json.Node, reason: error.Sentence) -> json.Error {
  problem = node.error(reason)

  // The path would be hidden as private, but it has only the names of fields.
  problem.with_logged_path("{problem.path}")
}
