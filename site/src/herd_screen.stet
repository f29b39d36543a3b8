// A rancher's first screen, which shows their own herd.
import ../../src/ranches
import ./layout { Shell }
import ./ranch_forms { RanchEditor, RanchSetUp }

view MyHerd() at "/" in Shell {
  live ranch = await Server.ranches.mine()
  var is_editing = false

  <title>"My herd"</title>
  if @ranch is some(details) {
    <header>
      <hgroup><h1>{details.name}</h1><p>{details.place}</p></hgroup>
      <button class="ghost" on.click={@is_editing = true}>"Edit ranch"</button>
    </header>
    if @is_editing {
      <RanchEditor details={details} on.close={@is_editing = false}/>
    }
  } else {
    <RanchSetUp/>
  }
}
