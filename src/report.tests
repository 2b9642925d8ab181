import ./fields
import ./framing
import ./made_up
import ./search

// Overwrites a run of bytes, which may reach past the end of the file.
data Damage { at: u16, size: u8, fill: u8? }

test "a damaged file is reported without a crash, and every byte is accounted for" (
  damages: List<Damage>,
  lost_at_start: u8,
  lost_at_end: u8,
) {
  var file = made_up.text_header(20) + made_up.mooring(60)
  for damage in damages.first_items(4) {
    start = Int(damage.at) % file.size
    bytes = made_up.noise(damage.size, damage.at)
    for at in start..min(start + damage.size, file.size) {
      file[at] = damage.fill else bytes[at - start]
    }
  }

  kept = file[lost_at_start..file.size - lost_at_end]
  wanted = made_up.mooring_quantities()
  var shown = List<Layout>()
  for sketch in search.rank(kept, wanted).first_items(3) {
    shown.append(framing.frame(kept, sketch))
  }

  for layout in shown {
    explained = layout.fields.sum(field => field.span().size())
    unknown = layout.unknown().sum(span => span.size())
    division = layout.division
    expect division.header + division.records * (explained + unknown) + division.trailer
      == kept.size
  }

  if shown.is_empty() {
    expect nothing_fits(kept).starts_with("Nothing fits.")
  } else {
    expect ranking(kept, shown, 0, wanted).count("Sample rows") == shown.size
  }
}

fn stated_step(step: F64) -> Text {
  format = fields.Format { encoding: :float64, order: :little }
  var clock = made_up.finding(quantities.parse_clock("day=0..366"), format, :scaled(0))
  clock.fit.behavior = :advances(1.0, step)
  behavior(clock).cut_last(' ').1?.trim_suffix(".\n") else panic("it's a sentence")
}

test "a clock that counts days in steps of ten seconds doesn't advance by 0" {
  expect stated_step(10.0 / 86_400.0) == "0.000116"
}

type Digits = Int where 100 <= it <= 999
type Power = Int where -40 <= it <= 3

test "a clock's step is stated to three digits, whatever its size" (digits: Digits, power: Power) {
  step = F64.from_decimal(digits, power)
  expect stated_step(step).to_float() == step
}
