// The words that the customer reads, and those on the baker's sheets.
import ./guide { Guide }
import ./tiling { Cell, Grid }

pub type Language = pt | en

fn Language.pick(self, pt: Str, en: Str) -> Text {
  match self {
    :pt => pt
    :en => en
  }
}

fn Language.servings(self, count: Int) -> Text {
  @pick(count.with_noun("fatia", "fatias"), count.with_noun("serving", "servings")).replace(",", "")
}

pub fn Language.title(self, guide: Guide) -> Text {
  if guide.order.title.is_blank() {
    @pick("Guia de corte", "Cutting guide")
  } else {
    guide.order.title
  }
}

pub fn Language.promise(self, guide: Guide) -> Text {
  servings = @servings(guide.order.guests)
  if guide.order.guests == 1 { return servings }
  percent = guide.order.tolerance_percent.text().without_trailing_zeros()
  @pick(
    "{servings} de mesmo volume, com tolerância de {percent.replace(".", ",")}%",
    "{servings} of equal volume, to within {percent}%",
  )
}

pub fn Language.tier_name(self, guide: Guide, tier: Int) -> Text {
  count = guide.order.tiers.size
  @pick("Andar {tier + 1} de {count}", "Tier {tier + 1} of {count}")
}

// A cake with one tier needs no heading for it.
pub fn Language.tier_heading(self, guide: Guide, tier: Int) -> Text {
  count = guide.order.tiers.size
  if count == 1 { return "" }
  place = if tier == 0 {
    @pick(" (de cima)", " (top)")
  } else if tier == count - 1 {
    @pick(" (de baixo)", " (bottom)")
  } else {
    ""
  }

  "{@tier_name(guide, tier)}{place}: {@servings(guide.servings_in(tier))}"
}

pub fn Language.ruler(self) -> Text {
  @pick("Imprima em 100%: esta régua mede 10 cm.", "Print at 100%: this ruler is 10 cm long.")
}

pub fn Language.sheet_number(self, at: Int, count: Int) -> Text {
  @pick("Folha {at + 1} de {count}", "Sheet {at + 1} of {count}")
}

// Names one of a tier's cakes, which are counted from 0.
pub fn Language.cake_name(self, guide: Guide, tier: Int, at: Int) -> Text {
  name = @tier_name(guide, tier)
  :numeral(numeral) = guide.order.tiers[tier].outline else return name
  count = numeral.digits.size
  @pick("{name}, algarismo {at + 1} de {count}", "{name}, digit {at + 1} of {count}")
}

pub fn Language.panel_name(self, guide: Guide, tier: Int) -> Text {
  "{@pick("Cartão", "Card")} · {@tier_name(guide, tier)}"
}

pub fn Language.cutting_out(self) -> Text {
  @pick("Cartão · Recorte nas linhas pontilhadas.", "Card · Cut it out along the dotted lines.")
}

// Says where a sheet goes among its drawing's others, and which way up that drawing is.
pub fn Language.whereabouts(self, grid: Grid, cell: Cell) -> Text {
  place = @pick(
    "Linha {cell.row + 1} de {grid.rows}, coluna {cell.column + 1} de {grid.columns}",
    "Row {cell.row + 1} of {grid.rows}, column {cell.column + 1} of {grid.columns}",
  )

  top = if grid.is_turned {
    @pick("Topo do bolo: à direita →", "Top of the cake: to the right →")
  } else {
    @pick("Topo do bolo: para cima ↑", "Top of the cake: up ↑")
  }

  "{place} · {top}"
}

pub fn Language.taping(self) -> Text {
  @pick(
    "Recorte nas linhas pontilhadas, ponha cada folha sobre a vizinha até completar os losangos "
      + "e una com fita. O azul não marca cortes no bolo.",
    "Trim along the dotted lines, lay each sheet on its neighbor so that the diamonds match, "
      + "and tape them. Nothing blue is a cut in the cake.",
  )
}

// Returns what to do with one tier, in order.
pub fn Language.steps(self, guide: Guide, tier: Int) -> List<Text> {
  var steps = List<Text>()
  if guide.order.tiers.size > 1 {
    steps.push(@pick("Separe este andar dos outros.", "Set this tier apart from the others."))
  }

  if not guide.order.tiers[tier].supports.is_empty() {
    steps.push(@pick("Retire os suportes, marcados com ×.", "Pull out the supports, marked ×."))
  }

  cut_count = guide.tier(tier).sum(division => division.layout.cuts.size)
  if cut_count == 0 {
    return steps + [@pick("Sirva sem cortar.", "Serve it uncut.")]
  }

  steps.push(
    @pick(
      "Com o molde sobre o bolo, marque as linhas.",
      "Lay the template on the cake and mark its lines.",
    )
  )
  steps.push(
    if guide.order.tiers[tier].wedges {
      @pick(
        "Corte na ordem, de 1 a {cut_count}, do centro para fora.",
        "Cut in order, 1 to {cut_count}, from the middle outward.",
      )
    } else if cut_count == 1 {
      @pick("Corte reto, de ponta a ponta da linha.", "Cut straight along the line.")
    } else {
      @pick(
        "Corte na ordem, de 1 a {cut_count}, só até onde vai a linha.",
        "Cut in order, 1 to {cut_count}, stopping where each line ends.",
      )
    }
  )

  steps
}
