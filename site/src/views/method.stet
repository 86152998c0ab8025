pub view Method() {
  <footer>
    <div>
      <h2>"Prepaid plans"</h2>
      <p>
        "A year’s price is spread over its 365 days, and the bill counts each day’s part. Idle hours "
        "fall to the buyer. If that’s a platform, it passes them on with its other costs."
      </p>
    </div>
    <div>
      <h2>"Shared platforms"</h2>
      <p>
        "Each day’s cost follows that day’s meters. Monitoring runs on Kubernetes and also watches "
        "it, so such circles are solved together, and no platform has to go first."
      </p>
    </div>
    <div>
      <h2>"To the cent"</h2>
      <p>
        "Every charge is divided into whole cents before any filter is applied. A filter only picks "
        "among those shares. The company and its charges are invented."
      </p>
    </div>
  </footer>
}
