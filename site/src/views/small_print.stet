// How the sums are done, and what they can't tell you.

pub view SmallPrint() {
  <footer class="small-print">
    <div>
      <h2>"Why a funnel?"</h2>
      <p>
        "With ten tickets, one more prize moves a village's rate by ten points. "
        "With a thousand, it moves by a tenth of a point. "
        "Luck evens out slowly: it takes four times the tries to halve the wobble."
      </p>
    </div>
    <div>
      <h2>"Where's the edge?"</h2>
      <p>
        "Every try is given the table's overall chance. A place is outside the 95% range if luck "
        "would go that far, in that direction, less than one year in 40. For 99.8%, it's one in 1,000. "
        "The edge ripples because nobody wins half a prize."
      </p>
    </div>
    <div>
      <h2>"What can't it tell?"</h2>
      <p>
        "Inside means that luck is enough to explain a result, and not that nothing else is going on. "
        "Outside doesn't say why. Tries that rise and fall together will scatter more widely than this. "
        "The four examples are made up."
      </p>
    </div>
  </footer>
}
