// Who spends the money, and what on.

pub table Team | label: Str {
  checkout     | "Checkout"
  search       | "Search"
  discovery    | "Discovery"
  mobile       | "Mobile"
  media        | "Media"
  analytics    | "Analytics"
}

// A shared service, which teams and other platforms use. Its meter counts in `unit`.
pub table Platform | label: Str   | unit: Str       | one_unit: Str {
  kubernetes       | "Kubernetes" | "core-hours"    | "core-hour"
  data_lake        | "Data lake"  | "GB scanned"    | "GB"
  monitoring       | "Monitoring" | "GB ingested"   | "GB"
  build_farm       | "Build farm" | "build minutes" | "build minute"
  legacy_vpn       | "Legacy VPN" | "sessions"      | "session"
}

// What the cloud provider bills for. A prepaid service is a commitment that's bought for a year.
// Those that mostly go straight to teams come first, so that fewer of the chart's ribbons cross.
pub table Service | label: Str      | is_prepaid: Bool {
  gpus            | "GPUs"          | false
  gpu_plan        | "GPU plan"      | true
  databases       | "Databases"     | false
  database_plan   | "Database plan" | true
  network         | "Network"       | false
  software        | "Software"      | false
  compute         | "Compute"       | false
  compute_plan    | "Compute plan"  | true
  storage         | "Storage"       | false
}

// Anyone that a charge can be tagged to, or that a meter can name.
pub type Owner = team(Team) | platform(Platform)

pub fn Owner.label(self) -> Str {
  match self {
    :team(team) => team.label
    :platform(platform) => platform.label
  }
}
