// What a unit price is per, for each kind of total.
import ./units { Amount, Kind, Unit }

// `amount` is in the kind's smallest unit, and `text` is how it was written.
pub data Basis { kind: Kind, amount: Amount, text: Text }

pub type Bases { by_kind: [Basis; Kind.all.size] }
  claim every at, basis in @by_kind { Int(basis.kind) == at }

pub fn Bases.new() -> Bases {
  Bases {
    by_kind: [
      Basis { kind: :weight, amount: Unit.kilogram.amount, text: "kg" },
      Basis { kind: :volume, amount: Unit.liter.amount, text: "l" },
      Basis { kind: :items, amount: 1, text: "ct" },
    ],
  }
}

pub fn Bases.of_kind(self, kind: Kind) -> read Basis {
  claim result.kind == kind

  @by_kind[Int(kind)]
}
