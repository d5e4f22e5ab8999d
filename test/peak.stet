import unix { Process }

// Returns the most bytes of memory that the script has had at once.
pub fn peak_memory() -> Int {
  :ok(_, _, peak) = Process.resource_usage() else panic("the system counts memory")
  peak
}
