import ./drafts { DraftJob }
import ./examples {
  claim_with, claim_with_jobs, gearbox, outcome, owed, printed, pump, service, settled,
}
import ./filing { Claim }
import ./invoice { JobHours, Part }
import ./repairs { Outcome }
import ./samples { gearbox_catalog, invoice_for, job, job_with }

// Returns the category of each part of one job and then of its labor, or else what's needed.
fn sorted_out(parts: Str, finding: Bool?, is_later: Bool = false) -> Text {
  match separate(invoice_for([job_with(parts, finding)]), gearbox_catalog(), is_later) {
    :separated(lines) => lines.map(line => line.category.name).join(" ")
    :needs([:dealer_finding("7731", "Job")]) => "needs a finding"
    :needs([:itemized_job("7731", "Job")]) => "needs a split"
    :needs(needed) => "{needed}"
  }
}

test sorted_out {
  "GEARBOX OIL", none     => "covered covered covered"
  "GEARBOX", true         => "covered covered"
  "GEARBOX TIRE", none    => "covered other covered"
  "GEARBOX", false        => "other other"
  "GEARBOX FILTER", none  => "needs a split"
  "GEARBOX PUMP", none    => "needs a finding"
  "GEARBOX PUMP", true    => "covered resulting_damage covered"
  "GEARBOX PUMP", false   => "needs a split"
  "PUMP OIL", true        => "resulting_damage resulting_damage resulting_damage"
  "PUMP", none            => "needs a finding"
  "PUMP", false           => "other other"
  "PUMP FILTER", true     => "needs a split"
  "FILTER OIL", none      => "routine routine routine"
  "FILTER OIL", true      => "needs a split"
  "FILTER", true          => "needs a split"
  "FILTER OIL TIRE", none => "routine routine other routine"
  "OIL", none             => "needs a finding"
  "OIL", false            => "routine routine"
  "OIL", true             => "resulting_damage resulting_damage"
  "TIRE", none            => "other other"
  "TIRE", true            => "other resulting_damage"
  "TIRE", false           => "other other"
  "OIL TIRE", none        => "needs a finding"
  "OIL TIRE", false       => "routine other routine"
  "OIL TIRE", true        => "resulting_damage other resulting_damage"
  "", none                => "needs a finding"
  "", true                => "resulting_damage"
  "", false               => "other"
}

test "on a later invoice a covered part needs a finding, and nothing else changes" {
  others = each("", "OIL", "FILTER", "TIRE", "PUMP")
  expect sorted_out("GEARBOX {others}", none, is_later: true) == "needs a finding"
  expect sorted_out(others, none, is_later: true) == sorted_out(others, none)

  finding = each(true, false)
  expect sorted_out("GEARBOX {others}", finding, is_later: true)
    == sorted_out("GEARBOX {others}", finding)
}

test "each charge becomes a line" {
  expect separate(
    invoice_for([job("GEARBOX", 4000, labor: 600), job("FILTER", 50)]),
    gearbox_catalog(),
    is_later: false,
  )
    == :separated([
      Line { description: "GEARBOX: part GEARBOX", category: :covered, amount: 4000 },
      Line { description: "GEARBOX: labor", category: :covered, amount: 600 },
      Line { description: "FILTER: part FILTER", category: :routine, amount: 50 },
    ])
}

test "an invoice with only a total has to be itemized" {
  expect separate(invoice_for([]), gearbox_catalog(), is_later: false)
    == :needs([:itemized_invoice("7731")])
}

// Shared labor

fn timed(part: Str, hours: JobHours?, finding: Bool? = none) -> Job {
  Job { ..job(part, 0), hours, caused_by_failure: finding }
}

fn with_shared(jobs: [Job], amount: Amount, served: List<Text> = []) -> Separation {
  shared = SharedLabor { name: "Split tractor", amount, jobs: served.map(name => name) }
  separate(invoice_for(copy jobs, [shared]), gearbox_catalog(), is_later: false)
}

// Returns the parts of the shared labor that are reimbursed, and that aren't.
fn shares(separation: Separation) -> (Amount, Amount) {
  :separated(lines) = separation else panic("nothing more should be needed")
  (
    lines.filter(line => line.category.is_reimbursed).sum(line => line.amount),
    lines.filter(line => not line.category.is_reimbursed).sum(line => line.amount),
  )
}

test "shared labor is apportioned by the hours of the jobs that it served" {
  jobs = [timed("GEARBOX", 9), timed("PUMP", 1, true), timed("CLUTCH", 5), timed("FILTER", 1)]
  expect shares(with_shared(jobs, 1600)) == (1000, 600)
  expect shares(with_shared(jobs, 1600, ["GEARBOX", "FILTER"])) == (1440, 160)
  expect shares(with_shared(jobs, 100, ["GEARBOX", "PUMP", "CLUTCH"])) == (66.67, 33.33)
  expect shares(with_shared(jobs, 0.01, ["PUMP", "FILTER", "FILTER"])) == (0.01, 0)
}

test "hours are needed only if the labor served both kinds of work" {
  jobs = [
    timed("GEARBOX", 9),
    timed("PUMP", none, true),
    timed("CLUTCH", none),
    timed("OIL", 1, false),
  ]
  expect shares(with_shared(jobs, 500, ["GEARBOX", "PUMP"])) == (500, 0)
  expect shares(with_shared(jobs, 500, ["CLUTCH", "OIL"])) == (0, 500)
  expect with_shared(jobs, 500)
    == :needs([:job_hours("7731", "PUMP"), :job_hours("7731", "CLUTCH")])
}

// `assess` refuses such an invoice, but `separate` can be called by itself.
test "shared labor that served none of the jobs isn't reimbursed" {
  expect shares(with_shared([timed("FILTER", 1)], 500, ["GEARBOX"])) == (0, 500)
}

test "the hours that an undecided job may need are asked for with its finding" {
  jobs = [timed("GEARBOX", 9), timed("PUMP", none)]
  finding: Evidence = :dealer_finding("7731", "PUMP")
  expect with_shared(jobs, 500) == :needs([finding, :job_hours("7731", "PUMP")])
  expect with_shared(jobs, 500, ["PUMP"]) == :needs([finding])
  expect with_shared([timed("GEARBOX", 9), timed("OIL", none)], 500)
    == :needs([:dealer_finding("7731", "OIL"), :job_hours("7731", "OIL")])
}

test "an unlisted part in a job that the failure caused changes no other line or request" (
  draft: DraftJob,
  other: DraftJob,
  position: u8,
) {
  caused = Job { ..draft.entered("Job"), caused_by_failure: true }
  var clamped = caused
  at = Int(position) % (caused.parts.size + 1)
  clamped.parts.insert(at, Part { number: "CLAMP", amount: 4 })

  var expected = with_shared([caused, other.entered("Other")], 1000)
  if edit expected is :separated(lines) {
    lines.insert(at, Line { description: "Job: part CLAMP", category: :other, amount: 4 })
  }

  expect with_shared([clamped, other.entered("Other")], 1000) == expected
}

// Whole claims, under the example program

fn counted(filed: Claim) -> List<Text> {
  settled(filed).bills[0].lines
    .map(line => "{line.description}, {line.amount}, {line.category.label}")
}

fn fitted_gearbox() -> Job { Job { ..job("GB-4410", 5200, labor: 900), name: "Gearbox" } }

fn flush_with(number: Str, amount: Amount, finding: Bool?) -> Job {
  Job {
    name: "Flush",
    parts: [Part { number: "TO-20L", amount: 300 }, Part { number, amount }],
    labor: 400,
    caused_by_failure: finding,
  }
}

test "a flush that the failure caused is paid, but for its clamp" {
  filed = claim_with_jobs([fitted_gearbox(), flush_with("CLAMP-2", 4, true)])
  expect owed(filed) == "Ann 6800.00"
  expect counted(filed)[2..] == [
    "Flush: part TO-20L, 300.00, resulting damage",
    "Flush: part CLAMP-2, 4.00, not covered",
    "Flush: labor, 400.00, resulting damage",
  ]
}

test "a tow with a strap is paid if the failure caused it" {
  tow = Job { ..job("STRAP", 5, labor: 600), name: "Tow" }
  expect owed(claim_with_jobs([fitted_gearbox(), Job { ..tow, caused_by_failure: true }]))
    == "Ann 6700.00"
  expect owed(claim_with_jobs([fitted_gearbox(), tow])) == "Ann 6100.00"
}

test "a flush with a filter needs the dealer's split if the failure caused it" {
  expect outcome(claim_with_jobs([fitted_gearbox(), flush_with("EF-10", 40, true)]))
    == :needs_evidence([:itemized_job("7731", "Flush")])
  expect owed(claim_with_jobs([fitted_gearbox(), flush_with("EF-10", 40, none)])) == "Ann 6100.00"
}

test "a flush with a clamp takes its part of the shared labor" {
  jobs: List<Job> = [
    Job { ..fitted_gearbox(), hours: 9 },
    Job { ..flush_with("CLAMP-2", 4, true), hours: 1 },
    Job { ..job("CL-90", 800, labor: 500), name: "Clutch", hours: 5 },
  ]

  filed = claim_with([invoice_for(jobs, [SharedLabor { name: "Split tractor", amount: 1200 }])])
  expect counted(filed).has("Split tractor: 10.00 of 15.00 h, 800.00, covered")
  expect owed(filed) == "Ann 7600.00"
}

test "shared labor for one side alone is just covered or not covered, and needs no hours" {
  shared_labor: List<SharedLabor> = [
    SharedLabor { name: "Drain", amount: 200, jobs: ["Pump"] },
    SharedLabor { name: "Wash", amount: 50, jobs: ["Service"] },
  ]

  filed = claim_with([invoice_for([gearbox(), pump(700, true), service(150)], shared_labor)])
  expect counted(filed)[3..] == ["Drain, 200.00, covered", "Wash, 50.00, not covered"]
  expect printed(filed).ends_with("\nAnn    5,100.00  4,900.00      0.00  4,900.00\n")
}

fn fitting(parts: [(Str, Amount)], finding: Bool? = none) -> Job {
  Job {
    name: "Fit gearbox",
    parts: parts.map(((number, amount)) => Part { number, amount }),
    labor: 2000,
    caused_by_failure: finding,
  }
}

test "fitting the gearbox with a gasket needs the dealer's finding, with a bolt or without" {
  needed: Outcome = :needs_evidence([:dealer_finding("7731", "Fit gearbox")])
  expect outcome(claim_with_jobs([gearbox(), fitting([("GK-44", 20)])])) == needed
  expect outcome(claim_with_jobs([gearbox(), fitting([("GK-44", 20), ("BOLT-8", 5)])])) == needed
}

test "fitting the gearbox with a gasket is paid just if the failure caused it" {
  expect owed(claim_with_jobs([gearbox(), fitting([("GK-44", 20)], true)])) == "Ann 6020.00"
  expect owed(claim_with_jobs([gearbox(), fitting([("GK-44", 20)], false)])) == "Ann 4000.00"
}

test "a job with a routine part, or only unlisted ones, is unpaid with nothing asked" {
  expect owed(claim_with_jobs([gearbox(), fitting([("GK-44", 20), ("EF-10", 40)])]))
    == "Ann 4000.00"
  expect owed(claim_with_jobs([gearbox(), fitting([("BOLT-8", 5)])])) == "Ann 4000.00"
}

test "a flush that the failure caused isn't paid without a covered repair" {
  for flush in [flush_with("CLAMP-2", 4, true), flush_with("EF-10", 40, true)] {
    expect outcome(claim_with_jobs([flush])) == :declined([:no_covered_work])
  }
}

test "fitting with a gasket is declined without the gearbox" {
  expect outcome(claim_with_jobs([fitting([("GK-44", 20)])])) == :declined([:no_covered_work])
}
