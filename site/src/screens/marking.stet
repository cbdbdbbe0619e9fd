// The first screen, where the owner plans her cuts.
import ../rules/plant { NodeId }
import ../session
import ./cut_list { CutList }
import ./cutting_board { CuttingBoard }
import ./requirements_form { RequirementsForm }
import ./summary { ParentWarning, Summary }
import ./toolbar { Toolbar }

pub view Marking() {
  var aim: NodeId? = none

  task forget_aim {
    restart on session.stock

    @aim = none
  }

  <div class="workspace">
    <section class="stage" aria-label="Drawing">
      <Toolbar/>
      <CuttingBoard aim={edit @aim} key={session.stock}/>
    </section>
    <div class="panel">
      <Summary guide={session.guide} plant={session.specimen.plant}/>
      <div class="panel-body">
        <RequirementsForm/>
        <ParentWarning
          guide={session.guide}
          plant={session.specimen.plant}
          wanted={session.wanted}
        />
        <CutList aim={edit @aim}/>
      </div>
    </div>
  </div>
}
