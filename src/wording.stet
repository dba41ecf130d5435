// The words that the customer reads.
import ./guide { Guide }

pub type Language = pt | en

fn Language.pick(self, pt: Str, en: Str) -> Text {
  match self {
    :pt => pt
    :en => en
  }
}

fn Language.servings(self, count: Int) -> Text {
  @pick(count.with_noun("fatia", "fatias"), count.with_noun("serving", "servings")).replace(",", "")
}

pub fn Language.title(self, guide: Guide) -> Text {
  if guide.order.title.is_blank() {
    @pick("Guia de corte", "Cutting guide")
  } else {
    guide.order.title
  }
}

pub fn Language.promise(self, guide: Guide) -> Text {
  servings = @servings(guide.order.guests)
  if guide.order.guests == 1 { return servings }
  percent = guide.order.tolerance_percent.text().without_trailing_zeros()
  @pick(
    "{servings} de mesmo volume, com tolerância de {percent.replace(".", ",")}%",
    "{servings} of equal volume, to within {percent}%",
  )
}

// A cake with one tier needs no heading for it.
pub fn Language.tier_heading(self, guide: Guide, tier: Int) -> Text {
  count = guide.order.tiers.size
  if count == 1 { return "" }
  name = @pick("Andar {tier + 1} de {count}", "Tier {tier + 1} of {count}")
  place = if tier == 0 {
    @pick(" (de cima)", " (top)")
  } else if tier == count - 1 {
    @pick(" (de baixo)", " (bottom)")
  } else {
    ""
  }

  "{name}{place}: {@servings(guide.servings_in(tier))}"
}

pub fn Language.ruler(self) -> Text {
  @pick("Imprima em 100%: esta régua mede 10 cm.", "Print at 100%: this ruler is 10 cm long.")
}

// Returns what to do with one tier, in order.
pub fn Language.steps(self, guide: Guide, tier: Int) -> List<Text> {
  var steps = List<Text>()
  if guide.order.tiers.size > 1 {
    steps.push(@pick("Separe este andar dos outros.", "Set this tier apart from the others."))
  }

  if not guide.order.tiers[tier].supports.is_empty() {
    steps.push(@pick("Retire os suportes, marcados com ×.", "Pull out the supports, marked ×."))
  }

  cut_count = guide.tier(tier).sum(division => division.layout.cuts.size)
  if cut_count == 0 {
    return steps + [@pick("Sirva sem cortar.", "Serve it uncut.")]
  }

  steps.push(
    @pick(
      "Com o molde sobre o bolo, marque as linhas.",
      "Lay the template on the cake and mark its lines.",
    )
  )
  steps.push(
    if cut_count == 1 {
      @pick("Corte reto, de ponta a ponta da linha.", "Cut straight along the line.")
    } else {
      @pick(
        "Corte na ordem, de 1 a {cut_count}, só até onde vai a linha.",
        "Cut in order, 1 to {cut_count}, stopping where each line ends.",
      )
    }
  )

  steps
}
