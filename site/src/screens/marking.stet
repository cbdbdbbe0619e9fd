// The first screen, where the owner plans her cuts.
import ../rules/plant { NodeId }
import ./cutting_board { CuttingBoard }

pub view Marking() {
  var aim: NodeId? = none

  <div class="workspace">
    <section class="stage" aria-label="Drawing">
      <CuttingBoard aim={edit @aim}/>
    </section>
  </div>
}
