import random { Rng }
import ./breeding { toured, with_morning_bell }
import ./garden { Garden }
import ./genes { Genes }
import ./lookalikes { any_genes }
import ./wild { ghost, moon }

// Each charm's marks from the valley up, as S for Sure, L for Likely, U for Unknown and N for
// Never.
fn letters(mother: Known, father: Known) -> List<Text> {
  Charm.all.map(charm => {
    marks = Station.all.map(station => mark(mother.pairs(charm), father.pairs(charm), station))
    marks.map(it => Text("SLUN"[Int(it)..Int(it) + 1])).join("")
  })
}

test "two wild plants that are tried only at home could give anything" {
  known = deduction.known(Garden())
  expect letters(known[moon], known[ghost]) == ["UUUUL", "UUULL", "UUULU", "UUUUL"]
  expect at_best(known[moon], known[ghost]) == 5
}

test "once they're tried everywhere, they're seen to be a poor match" {
  known = deduction.known(toured(Garden(), [:summit, :clouds]))
  expect letters(known[moon], known[ghost]) == ["NNNLL", "NLNLL", "NLNSL", "LNLNL"]
  expect at_best(known[moon], known[ghost]) == 2
}

test "a seed can be planned with itself before it has grown" {
  bell = deduction.known(with_morning_bell(is_toured: false))[5]
  expect letters(bell, bell)[1] == "UNUNU" and at_best(bell, bell) == 4
}

// A family that could have any of these plants' pairs, for each charm.
pub fn known_as(plants: [Genes]) -> Known {
  Known {
    cushion: plants.map(it => it.cushion),
    silver: plants.map(it => it.silver),
    frill: plants.map(it => it.frill),
    bloom: plants.map(it => it.bloom),
  }
}

// Every way to mix these plants' pairs, with each charm's from any of them.
pub fn mixtures(plants: [Genes]) -> List<Genes> {
  plants.flat_map(a => plants.flat_map(b => plants.flat_map(c => plants.map(d => {
    Genes { ..a, silver: b.silver, frill: c.frill, bloom: d.bloom }
  }))))
}

// This model grows every possible seed, and looks at it.
test "the marks and the best that's possible are those of real seeds" (seed: Int) {
  var rng = random.new(seed)
  mothers = List.filled_by(2, _ => any_genes(edit rng))
  fathers: List<Genes> = [any_genes(edit rng)]
  (mother, father) = (known_as(mothers), known_as(fathers))

  // These tosses take the same gene of the two for every charm.
  seeds = mixtures(mothers.flat_map(it => [0x00, 0x55, 0xaa, 0xff].map(luck => {
    genes.cross(it, fathers[0], u16(luck))
  })))

  best = seeds.map(it => Station.all.count(station => it.form_at(station).is_lovely())).max()
  expect at_best(mother, father) == best and at_best(father, mother) == best
  for charm in Charm.all {
    for station in Station.all {
      showing = seeds.count(it => it.form_at(station).shows(charm))
      is_a_parents =
        [mothers, fathers].any(plants => { plants.all(it => it.form_at(station).shows(charm)) })

      expected: Mark = if showing == seeds.size {
        :sure
      } else if showing == 0 {
        :ruled_out
      } else if is_a_parents {
        :likely
      } else {
        :unknown
      }

      expect mark(mother.pairs(charm), father.pairs(charm), station) == expected
      expect mark(father.pairs(charm), mother.pairs(charm), station) == expected
    }
  }
}
