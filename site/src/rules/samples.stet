// Recalls to begin from. The products and their makers are made up.
import ./drafts { BatchDraft, Draft, LimitDraft, RuleDraft, SegmentDraft }

fn one_of(segment: SegmentDraft, take picked: List<Text>) -> LimitDraft {
  LimitDraft { segment_id: segment.id, picked }
}

fn between(segment: SegmentDraft, from: Str, to: Str) -> LimitDraft {
  LimitDraft { segment_id: segment.id, from, to }
}

fn rule(take limits: List<LimitDraft>) -> RuleDraft { RuleDraft { limits } }

pub fn blank() -> Draft {
  Draft { product: "", segments: [], batches: [BatchDraft {}] }
}

pub fn kettles() -> Draft {
  model = SegmentDraft {
    id: 1,
    kind: :list,
    name: "Model",
    choices: "K20 Classic\nK26 Glass\nK28 Glass Pro\nK70 Travel",
  }

  plant = SegmentDraft { id: 2, kind: :list, name: "Plant", choices: "LD Leeds\nLZ Linz\nGZ Graz" }
  made = SegmentDraft { id: 3, kind: :date, name: "Date", from: "2026-01-05", to: "2026-10-30" }
  line = SegmentDraft { id: 4, kind: :number, name: "Line", from: "1", to: "6" }

  spring = BatchDraft {
    rule: rule([
      one_of(model, ["K20", "K26"]),
      one_of(plant, ["LD"]),
      between(made, "2026-03-09", "2026-04-17"),
    ]),
    exceptions: [rule([between(line, "5", "6")])],
  }

  summer = BatchDraft {
    rule: rule([
      one_of(model, ["K28"]),
      one_of(plant, ["LZ", "GZ"]),
      between(made, "2026-06-01", "2026-06-24"),
    ]),
  }

  Draft {
    product: "Brightwell electric kettle",
    hazard: "The handle can come loose and spill boiling water.",
    segments: [model, plant, made, line],
    batches: [spring, summer],
  }
}

pub fn oat_bars() -> Draft {
  packed = SegmentDraft {
    id: 1,
    kind: :date,
    name: "Pack date",
    style: :day_of_year,
    from: "2025-09-01",
    to: "2026-04-30",
  }

  plant = SegmentDraft { id: 2, kind: :list, name: "Plant", choices: "B Boise\nD Dayton\nP Peoria" }
  flavor = SegmentDraft {
    id: 3,
    kind: :list,
    name: "Flavor",
    choices: "CH Cherry\nCN Cinnamon\nHN Honey",
  }

  lot = SegmentDraft { id: 4, kind: :number, name: "Lot", from: "001", to: "850" }

  winter = BatchDraft {
    rule: rule([
      between(packed, "2025-12-15", "2026-01-20"),
      one_of(plant, ["B", "D"]),
      between(lot, "140", "465"),
    ]),
    exceptions: [rule([one_of(plant, ["D"]), one_of(flavor, ["HN"])])],
  }

  Draft {
    product: "Meadowlark oat bar",
    hazard: "It may contain peanuts, which aren't on the label.",
    separator: :space,
    segments: [packed, plant, flavor, lot],
    batches: [winter],
  }
}
