// The four charms as a row of badges, which are lit for those that a form shows.
import icons { Icon }
import ../rules/genes { Charm, Form }
import ../words

pub view Charms(form: Form) {
  <span class="charms" role="img" aria-label={words.charms(form)}>
    for charm in Charm.all { <Badge charm={charm} is_lit={form.shows(charm)}/> }
  </span>
}

pub view Badge(charm: Charm, is_lit: Bool = true) {
  <span class="charm is-{charm.name}" class.unlit={not is_lit} data-tip={charm.title}>
    match charm {
      :cushion => <Icon name={icons.shell}/>
      :silver => <Icon name={icons.sparkles}/>
      :frill => <Icon name={icons.feather}/>
      :bloom => <Icon name={icons.flower}/>
    }
  </span>
}
