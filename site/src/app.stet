import ./art/scene { Pose, Scene }

view Page() {
  <main class="bench">
    <div class="exhibit"><Scene character={:pip} pose={Pose { rings: true, is_fed: true }}/></div>
    <h1>"Does the bell work?"</h1>
  </main>
}
