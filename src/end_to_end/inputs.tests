// Traces and lifetimes that the tests of several subjects share.

// On the small machine, each collection takes four steps. After the burst, which ends at 2 ms, the
// heap is 700 bytes and grows by 10 a step. So it passes a trigger of 70% at once, and one of 90%
// after 20 steps. One of 100% always stalls. With one of 0%, a late collection starts in the
// burst's last step.
pub const calm_after_burst =
  "duration,bytes,kind\n1ms,400,cache\n1ms,300,scratch\n40ms,400,scratch\n"

// The rest are rows without a header, as expect_report takes them. The server is that of examples/.
pub const until_second_burst = "1s,60MiB,cache\n4s,400MiB,request\n600ms,540MiB,upload\n"
  + "5s,500MiB,request\n400ms,600MiB,request\n"

pub const server_trace = until_second_burst + "5s,500MiB,request\n"

pub const server_lifetimes =
  "cache,100,forever\nrequest,90,10ms\nrequest,10,500ms\nupload,70,20ms\nupload,30,400ms\n"

pub const short_trace =
  "40ms,4MiB,cache\n100ms,10MiB,request\n20ms,20MiB,request\n300ms,30MiB,request\n"

pub const short_lifetimes = "cache,100,forever\nrequest,100,2ms\n"
