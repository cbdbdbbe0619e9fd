import ./drawing/plant_drawing { PlantDrawing }
import ./drawing/scene
import ./growing/growth { grow }
import ./growing/species { Stock }

live specimen = grow(Stock { species: :pothos, age: :mature, seed: 12 })

view Page() {
  <main class="flow">
    <h1>"Where to Take Cuttings"</h1>
    <svg viewBox="0 0 {scene.width} {scene.height}" role="img" aria-label="A plant">
      <PlantDrawing specimen={@specimen} layout={scene.whole(@specimen)}/>
    </svg>
  </main>
}
