import ./drawing/labels { CutMark, StemLetters }
import ./drawing/plant_drawing { PlantDrawing, Table }
import ./drawing/scene
import ./example { example_lesson }
import ./growing/growth { grow }
import ./rules/guide { Guide }

live lesson = example_lesson()
live specimen = grow(@lesson.stock)
live guide = Guide(@specimen.plant, @lesson.cut_nodes(), @lesson.wanted)
live layout = scene.pulled_apart(@specimen, @guide)

view Page() {
  <main class="flow">
    <h1>"Where to Take Cuttings"</h1>
    <svg viewBox="0 0 {scene.width} {scene.height}" role="img" aria-label="A plant">
      <Table/>
      <PlantDrawing specimen={@specimen} layout={@layout} made={@guide.steps}/>
      <StemLetters specimen={@specimen} layout={@layout}/>
      for step in @guide.steps {
        <CutMark specimen={@specimen} layout={@layout} step={step}/>
      }
    </svg>
  </main>
}
