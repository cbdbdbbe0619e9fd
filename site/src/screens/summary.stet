// What the cuts add up to.
import icons { Icon }
import ../rules/guide { Guide }
import ../rules/plant { Plant }
import ../rules/requirements { Requirements }
import ../wording

pub view Summary(guide: Guide, plant: Plant) {
  <dl class="summary">
    <div class="fate-cutting"><dt>"Cuttings"</dt><dd>{guide.cuttings}</dd></div>
    <div class="fate-cutting"><dt>"Pots"</dt><dd>{guide.pots}</dd></div>
    <div class="fate-waste"><dt>"Waste"</dt><dd>{guide.waste()}</dd></div>
    <div class="fate-parent" class.short={guide.is_parent_short}>
      <dt>"Parent's leaves"</dt>
      <dd>"{guide.parent.leaves} " <small>"of {plant.leaf_count()}"</small></dd>
    </div>
  </dl>
}

pub view ParentWarning(guide: Guide, plant: Plant, wanted: Requirements) {
  if not guide.is_parent_gone and not guide.is_parent_short { return }

  is_too_small = plant.leaf_count() < wanted.parent_leaves

  <p class="parent-warning" role="alert">
    <Icon name={icons.triangle_alert}/>
    <span>
      if guide.is_parent_gone {
        <strong>"The parent has no node left to grow from. "</strong>
      }
      if guide.is_parent_short {
        <strong>"The parent keeps too few leaves. "</strong>
        "It's left with {wording.leaves(guide.parent.leaves)}, and needs {wanted.parent_leaves}. "
        if is_too_small { "This plant has too few even uncut." } else { "Take less from it." }
      }
    </span>
  </p>
}
