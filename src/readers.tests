// Reads the journal beside a worker, on a simulated machine.
import tasks
import server/scenarios { check_concurrent, run_command }
import ./commands { after_a_worker }
import ./samples { invoice_line }

// The worker's invoice is for another office, so `vat` has just one right answer.
test "vat and a worker both succeed, at whichever step of one the other runs" with scenarios {
  set_time_limit(120s)
  (vat, line) = ("vat books TLN 2026-12", invoice_line("b", office: "TRT"))
  is_vat_first = each(true, false)
  after_a_worker(each(true, false), () => {
    if is_vat_first {
      check_concurrent(vat, "issue books", reads: ["journal books"], second_input: line)
    } else {
      check_concurrent("issue books", vat, reads: ["journal books"], first_input: line)
    }
  })
}

test "journal and vat print, however their steps mix with those of several workers" with scenarios {
  set_time_limit(120s)
  after_a_worker(each(true, false), () => {
    readers = ["journal books", "vat books TLN 2026-12"]
    _ = simulate(
      only: [],
      () => tasks.all(
        () => for id in ["b", "c"] {
          expect run_command("issue books", input: invoice_line(id)).exit_code == 0
        },
        () => tasks.each_index(readers.size, at => {
          ran = run_command(readers[at])
          expect ran.exit_code == 0 and ran.stderr == "" and ran.stdout.count("TLN-2027-00001") == 1
        }),
      ),
    )
  })
}
