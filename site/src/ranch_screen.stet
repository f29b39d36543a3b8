// Any member's ranch, as the others see it.
import ../../src/herds
import ./herd_parts { BullTile, SireChart }
import ./layout { Shell }

view RanchScreen(id: Text) at "/ranches/{id}" in Shell {
  live herd = await Server.herds.show(id)

  <title>{@herd.ranch.name}</title>
  <hgroup><h1>{@herd.ranch.name}</h1><p>"{@herd.rancher} · {@herd.ranch.place}"</p></hgroup>
  <section>
    <h2>"On the ranch"</h2>
    if @herd.bulls.is_empty() { <p class="empty">"They have no bulls on record."</p> }
    <div class="tiles">
      for kept in @herd.bulls key kept.bull.id {
        <BullTile kept={kept} this_year={@herd.this_year}></BullTile>
      }
    </div>
  </section>
  <section>
    <h2>"Their herd's sires"</h2>
    if @herd.sires.is_empty() {
      <p class="empty">"They haven't listed any sires."</p>
    } else {
      <SireChart herd={@herd}/>
    }
  </section>
}
