// A share as a bill: the workshop's own costs, and its use of each service at that one's rate.
import big { Integer }
import ./amounts
import ./layout { Line }
import ./shares { Shares }

pub fn charges(issued: Shares, column: Size) -> List<Line> {
  share = issued.totals[column]
  workshop = issued.workshop(column)
  var billed = i128(workshop.cost.units)
  var lines: List<Line> = [Line { role: :item, text: "Its own costs", cents: billed }]
  for at, service in issued.departments {
    used = workshop.use_of(service).units
    if service.kind is :service(unit) and used > 0 {
      text = "{service.name}: {amounts.quantity(used)} {unit} at {rate(issued, at)}"
      cents = price(issued, at, used).to_i128() else panic("a charge is within the total cost")
      lines.push(Line { role: :item, text, cents })
      billed += cents
    }
  }

  if billed != share {
    lines.push(Line { role: :item, text: "Rounding", cents: share - billed })
  }

  lines
}

// What a service charges for one unit, in euros, to the nearest four places.
pub fn rate(issued: Shares, service: Size) -> Text {
  amounts.fixed_point(price(issued, service, 10_000).decimal(), 4)
}

// What a service charges for so many hundredths of its unit, to the nearest cent.
fn price(issued: Shares, service: Size, hundredths: Int) -> Integer {
  scaled = issued.flows.rates[service].to_integer().mul_int(hundredths)
  scaled.div_rounded(issued.flows.whole.to_integer(), :half_up) else panic("the whole isn't zero")
}
