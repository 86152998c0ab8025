// What the invented company runs, at the size that it has on the first day.
import ../rules/company { Owner, Platform, Service }

pub table Item     | label: Str         | service: Service | owner: Owner?          | daily_dollars: Int {
  payment_api      | "Payment API"      | :compute         | :team(:checkout)       | 210
  orders_database  | "Orders database"  | :databases       | :team(:checkout)       | 340
  fraud_checks     | "Fraud checks"     | :software        | :team(:checkout)       | 130
  query_servers    | "Query servers"    | :compute         | :team(:search)         | 260
  search_index     | "Search index"     | :databases       | :team(:search)         | 310
  model_training   | "Model training"   | :gpus            | :team(:discovery)      | 380
  feature_store    | "Feature store"    | :databases       | :team(:discovery)      | 150
  app_gateway      | "App gateway"      | :network         | :team(:mobile)         | 140
  push_messages    | "Push messages"    | :software        | :team(:mobile)         | 90
  video_delivery   | "Video delivery"   | :network         | :team(:media)          | 390
  video_library    | "Video library"    | :storage         | :team(:media)          | 240
  transcoding      | "Transcoding"      | :gpus            | :team(:media)          | 160
  report_database  | "Report database"  | :databases       | :team(:analytics)      | 170
  dashboard_seats  | "Dashboard seats"  | :software        | :team(:analytics)      | 80
  cluster_nodes    | "Cluster nodes"    | :compute         | :platform(:kubernetes) | 880
  load_balancers   | "Load balancers"   | :network         | :platform(:kubernetes) | 190
  query_engine     | "Query engine"     | :databases       | :platform(:data_lake)  | 480
  event_archive    | "Event archive"    | :storage         | :platform(:data_lake)  | 430
  log_storage      | "Log storage"      | :storage         | :platform(:monitoring) | 250
  tracing_license  | "Tracing license"  | :software        | :platform(:monitoring) | 360
  build_runners    | "Build runners"    | :compute         | :platform(:build_farm) | 290
  vpn_gateways     | "VPN gateways"     | :network         | :platform(:legacy_vpn) | 110
  forgotten_disks  | "Forgotten disks"  | :storage         | none                   | 70
  nameless_servers | "Nameless servers" | :compute         | none                   | 95
}

// Each plan's year began `days_run` days before the bill does, and outlasts it.
pub table Plan | label: Str | service: Service | buyer: Owner? | yearly_dollars: Int
    | capacity: Size | days_run: Int {
  gpus      | "Reserved GPUs"      | :gpu_plan      | :team(:discovery)      | 310_000 | 480  | 91
  databases | "Reserved databases" | :database_plan | none                   | 140_000 | 720  | 153
  compute   | "Reserved compute"   | :compute_plan  | :platform(:kubernetes) | 420_000 | 9600 | 30
}

// The hours a day that each user draws from a plan.
pub fn Plan.usual_draws(self) -> List<(Owner, Int)> {
  match self {
    :gpus => [(:team(:discovery), 310), (:team(:search), 55), (:team(:media), 75)]
    :databases => [(:team(:checkout), 290), (:team(:analytics), 120), (:platform(:data_lake), 230)]
    :compute => [
      (:platform(:kubernetes), 5200), (:platform(:build_farm), 1100), (:team(:search), 1300),
    ]
  }
}

// The units a day that each user takes from a platform. Nobody ever put a meter on the VPN.
pub fn usual_usage(platform: Platform) -> List<(Owner, Int)> {
  match platform {
    :kubernetes => [
      (:team(:checkout), 5200), (:team(:search), 6100), (:team(:discovery), 3400),
      (:team(:mobile), 3900), (:team(:media), 2300),
      (:platform(:data_lake), 3000), (:platform(:monitoring), 2600), (:platform(:build_farm), 1700),
    ]
    :data_lake => [
      (:team(:search), 9000), (:team(:discovery), 21_000), (:team(:analytics), 38_000),
      (:platform(:monitoring), 9000),
    ]
    :monitoring => [
      (:team(:checkout), 640), (:team(:search), 410), (:team(:discovery), 180),
      (:team(:mobile), 520), (:team(:media), 260), (:team(:analytics), 90),
      (:platform(:kubernetes), 560), (:platform(:data_lake), 210),
    ]
    :build_farm => [
      (:team(:checkout), 2100), (:team(:search), 1300), (:team(:mobile), 7400),
      (:team(:media), 900), (:platform(:kubernetes), 1000),
    ]
    :legacy_vpn => []
  }
}
