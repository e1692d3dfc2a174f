// The four charms as a row of badges, which are lit for those that a form shows.
import icons { Icon }
import ../game
import ../lookups
import ../rules/genes { Charm, Form }
import ../rules/plant { FamilyId }
import ../words

pub view Charms(form: Form) {
  <span class="charms" role="img" aria-label={words.charms(form)}>
    for charm in Charm.all { <Badge charm={charm} is_lit={form.shows(charm)}/> }
  </span>
}

pub view Badge(charm: Charm, is_lit: Bool = true) {
  <span class="charm is-{charm.name}" class.unlit={not is_lit} data-tip={charm.title}>
    match charm {
      :cushion => <Icon name={icons.shell}/>
      :silver => <Icon name={icons.sparkles}/>
      :frill => <Icon name={icons.feather}/>
      :bloom => <Icon name={icons.flower}/>
    }
  </span>
}

// What has been deduced of a family's two genes for a charm.
pub view GenePair(family: FamilyId, charm: Charm) {
  if lookups.deduced.get(family) is some(known) {
    <span class="genes" data-tip="Its two genes, as far as your plantings tell">
      {words.pair(known.pairs(charm))}
    </span>
  }
}
