{"at":"2027-01-07T20:20:00Z","uptime_ms":600000,"workers":[{"pid":812,"started_ms":4000,"cpu_ms":20330}]}
{"at":"2027-01-07T20:20:01Z","uptime_ms":601000,"workers":[{"pid":812,"started_ms":4000,"cpu_ms":20760}]}
{"at":"2027-01-07T20:20:02Z","uptime_ms":602000,"workers":[{"pid":812,"started_ms":4000,"cpu_ms":21160}]}
{"at":"2027-01-07T20:20:03Z","uptime_ms":603000,"workers":[{"pid":812,"started_ms":4000,"cpu_ms":21450}]}
{"at":"2027-01-07T20:20:04Z","uptime_ms":604000,"workers":[{"pid":812,"started_ms":4000,"cpu_ms":21540}]}
{"at":"2027-01-07T20:20:05Z","uptime_ms":605000,"workers":[{"pid":812,"started_ms":4000,"cpu_ms":21690}]}
{"at":"2027-01-07T20:20:06Z","uptime_ms":606000,"workers":[{"pid":812,"started_ms":4000,"cpu_ms":21810}]}
{"at":"2027-01-07T20:20:07Z","uptime_ms":607000,"workers":[{"pid":812,"started_ms":4000,"cpu_ms":21940}]}
{"at":"2027-01-07T20:20:08Z","uptime_ms":608000,"workers":[{"pid":812,"started_ms":4000,"cpu_ms":22300}]}
{"at":"2027-01-07T20:20:09Z","uptime_ms":609000,"workers":[{"pid":812,"started_ms":4000,"cpu_ms":22470}]}
{"at":"2027-01-07T20:20:10Z","uptime_ms":610000,"workers":[{"pid":812,"started_ms":4000,"cpu_ms":22750}]}
{"at":"2027-01-07T20:20:11Z","uptime_ms":611000,"workers":[{"pid":812,"started_ms":4000,"cpu_ms":23000}]}
{"at":"2027-01-07T20:20:12Z","uptime_ms":612000,"workers":[{"pid":812,"started_ms":4000,"cpu_ms":23390}]}
{"at":"2027-01-07T20:20:13Z","uptime_ms":613000,"workers":[{"pid":812,"started_ms":4000,"cpu_ms":23810}]}
{"at":"2027-01-07T20:20:14Z","uptime_ms":614000,"workers":[{"pid":812,"started_ms":4000,"cpu_ms":24350}]}
{"at":"2027-01-07T20:20:15Z","uptime_ms":615000,"workers":[{"pid":812,"started_ms":4000,"cpu_ms":24600}]}
{"at":"2027-01-07T20:20:16Z","uptime_ms":616000,"workers":[{"pid":812,"started_ms":4000,"cpu_ms":24940}]}
{"at":"2027-01-07T20:20:17Z","uptime_ms":617000,"workers":[{"pid":812,"started_ms":4000,"cpu_ms":25040}]}
{"at":"2027-01-07T20:20:18Z","uptime_ms":618000,"workers":[{"pid":812,"started_ms":4000,"cpu_ms":25120}]}
{"at":"2027-01-07T20:20:19Z","uptime_ms":619000,"workers":[{"pid":812,"started_ms":4000,"cpu_ms":25210}]}
{"at":"2027-01-07T20:20:20Z","uptime_ms":620000,"workers":[{"pid":812,"started_ms":4000,"cpu_ms":25440}]}
{"at":"2027-01-07T20:20:21Z","uptime_ms":621000,"workers":[{"pid":812,"started_ms":4000,"cpu_ms":25690}]}
{"at":"2027-01-07T20:20:22Z","uptime_ms":622000,"workers":[{"pid":812,"started_ms":4000,"cpu_ms":25810}]}
{"at":"2027-01-07T20:20:23Z","uptime_ms":623000,"workers":[{"pid":812,"started_ms":4000,"cpu_ms":26080}]}
{"at":"2027-01-07T20:20:24Z","uptime_ms":624000,"workers":[{"pid":812,"started_ms":4000,"cpu_ms":26420}]}
{"at":"2027-01-07T20:20:25Z","uptime_ms":625000,"workers":[{"pid":812,"started_ms":4000,"cpu_ms":26810}]}
{"at":"2027-01-07T20:20:26Z","uptime_ms":626000,"workers":[{"pid":812,"started_ms":4000,"cpu_ms":27100}]}
{"at":"2027-01-07T20:20:27Z","uptime_ms":627000,"workers":[{"pid":812,"started_ms":4000,"cpu_ms":27380}]}
{"at":"2027-01-07T20:20:28Z","uptime_ms":628000,"workers":[{"pid":812,"started_ms":4000,"cpu_ms":27690}]}
{"at":"2027-01-07T20:20:29Z","uptime_ms":629000,"workers":[{"pid":812,"started_ms":4000,"cpu_ms":28190}]}
{"at":"2027-01-07T20:20:30Z","uptime_ms":630000,"workers":[{"pid":812,"started_ms":4000,"cpu_ms":28490}]}
{"at":"2027-01-07T20:20:31Z","uptime_ms":631000,"workers":[{"pid":812,"started_ms":4000,"cpu_ms":29040}]}
{"at":"2027-01-07T20:20:32Z","uptime_ms":632000,"workers":[{"pid":812,"started_ms":4000,"cpu_ms":29300}]}
{"at":"2027-01-07T20:20:33Z","uptime_ms":633000,"workers":[{"pid":812,"started_ms":4000,"cpu_ms":29400}]}
{"at":"2027-01-07T20:20:34Z","uptime_ms":634000,"workers":[{"pid":812,"started_ms":4000,"cpu_ms":30060}]}
{"at":"2027-01-07T20:20:35Z","uptime_ms":635000,"workers":[{"pid":812,"started_ms":4000,"cpu_ms":30570}]}
{"at":"2027-01-07T20:20:36Z","uptime_ms":636000,"workers":[{"pid":812,"started_ms":4000,"cpu_ms":30730}]}
{"at":"2027-01-07T20:20:37Z","uptime_ms":637000,"workers":[{"pid":812,"started_ms":4000,"cpu_ms":31040}]}
{"at":"2027-01-07T20:20:38Z","uptime_ms":638000,"workers":[{"pid":812,"started_ms":4000,"cpu_ms":31270}]}
{"at":"2027-01-07T20:20:39Z","uptime_ms":639000,"workers":[{"pid":812,"started_ms":4000,"cpu_ms":31490}]}
{"at":"2027-01-07T20:20:40Z","uptime_ms":640000,"workers":[{"pid":812,"started_ms":4000,"cpu_ms":31700}]}
{"at":"2027-01-07T20:20:41Z","uptime_ms":641000,"workers":[{"pid":812,"started_ms":4000,"cpu_ms":31810}]}
{"at":"2027-01-07T20:20:42Z","uptime_ms":642000,"workers":[{"pid":812,"started_ms":4000,"cpu_ms":32010}]}
{"at":"2027-01-07T20:20:43Z","uptime_ms":643000,"workers":[{"pid":812,"started_ms":4000,"cpu_ms":32410}]}
{"at":"2027-01-07T20:20:44Z","uptime_ms":644000,"workers":[{"pid":812,"started_ms":4000,"cpu_ms":32500}]}
{"at":"2027-01-07T20:20:45Z","uptime_ms":645000,"workers":[{"pid":812,"started_ms":4000,"cpu_ms":32570}]}
{"at":"2027-01-07T20:20:46Z","uptime_ms":646000,"workers":[{"pid":812,"started_ms":4000,"cpu_ms":32730}]}
{"at":"2027-01-07T20:20:47Z","uptime_ms":647000,"workers":[{"pid":812,"started_ms":4000,"cpu_ms":33060}]}
{"at":"2027-01-07T20:20:48Z","uptime_ms":648000,"workers":[{"pid":812,"started_ms":4000,"cpu_ms":33370}]}
{"at":"2027-01-07T20:20:49Z","uptime_ms":649000,"workers":[{"pid":812,"started_ms":4000,"cpu_ms":33880}]}
{"at":"2027-01-07T20:20:50Z","uptime_ms":650000,"workers":[{"pid":812,"started_ms":4000,"cpu_ms":34080}]}
{"at":"2027-01-07T20:20:51Z","uptime_ms":651000,"workers":[{"pid":812,"started_ms":4000,"cpu_ms":34330}]}
{"at":"2027-01-07T20:20:52Z","uptime_ms":652000,"workers":[{"pid":812,"started_ms":4000,"cpu_ms":34450}]}
{"at":"2027-01-07T20:20:53Z","uptime_ms":653000,"workers":[{"pid":812,"started_ms":4000,"cpu_ms":34670}]}
{"at":"2027-01-07T20:20:54Z","uptime_ms":654000,"workers":[{"pid":812,"started_ms":4000,"cpu_ms":34780}]}
{"at":"2027-01-07T20:20:55Z","uptime_ms":655000,"workers":[{"pid":812,"started_ms":4000,"cpu_ms":34870}]}
{"at":"2027-01-07T20:20:56Z","uptime_ms":656000,"workers":[{"pid":812,"started_ms":4000,"cpu_ms":35090}]}
{"at":"2027-01-07T20:20:57Z","uptime_ms":657000,"workers":[{"pid":812,"started_ms":4000,"cpu_ms":35230}]}
{"at":"2027-01-07T20:20:58Z","uptime_ms":658000,"workers":[{"pid":812,"started_ms":4000,"cpu_ms":35780}]}
{"at":"2027-01-07T20:20:59Z","uptime_ms":659000,"workers":[{"pid":812,"started_ms":4000,"cpu_ms":35890}]}
{"at":"2027-01-07T20:21:00Z","uptime_ms":660000,"workers":[{"pid":812,"started_ms":4000,"cpu_ms":36130}]}
{"at":"2027-01-07T20:21:01Z","uptime_ms":661000,"workers":[{"pid":812,"started_ms":4000,"cpu_ms":36240}]}
{"at":"2027-01-07T20:21:02Z","uptime_ms":662000,"workers":[{"pid":812,"started_ms":4000,"cpu_ms":36470}]}
{"at":"2027-01-07T20:21:03Z","uptime_ms":663000,"workers":[{"pid":812,"started_ms":4000,"cpu_ms":36620}]}
{"at":"2027-01-07T20:21:04Z","uptime_ms":664000,"workers":[{"pid":812,"started_ms":4000,"cpu_ms":36960}]}
{"at":"2027-01-07T20:21:05Z","uptime_ms":665000,"workers":[{"pid":812,"started_ms":4000,"cpu_ms":37360}]}
{"at":"2027-01-07T20:21:06Z","uptime_ms":666000,"workers":[{"pid":812,"started_ms":4000,"cpu_ms":37520}]}
{"at":"2027-01-07T20:21:07Z","uptime_ms":667000,"workers":[{"pid":812,"started_ms":4000,"cpu_ms":37790}]}
{"at":"2027-01-07T20:21:08Z","uptime_ms":668000,"workers":[{"pid":812,"started_ms":4000,"cpu_ms":38360}]}
{"at":"2027-01-07T20:21:09Z","uptime_ms":669000,"workers":[{"pid":812,"started_ms":4000,"cpu_ms":38590}]}
{"at":"2027-01-07T20:21:10Z","uptime_ms":670000,"workers":[{"pid":812,"started_ms":4000,"cpu_ms":38820}]}
{"at":"2027-01-07T20:21:11Z","uptime_ms":671000,"workers":[{"pid":812,"started_ms":4000,"cpu_ms":39020}]}
{"at":"2027-01-07T20:21:12Z","uptime_ms":672000,"workers":[{"pid":812,"started_ms":4000,"cpu_ms":39140}]}
{"at":"2027-01-07T20:21:13Z","uptime_ms":673000,"workers":[{"pid":812,"started_ms":4000,"cpu_ms":39220}]}
{"at":"2027-01-07T20:21:14Z","uptime_ms":674000,"workers":[{"pid":812,"started_ms":4000,"cpu_ms":39500}]}
{"at":"2027-01-07T20:21:15Z","uptime_ms":675000,"workers":[{"pid":812,"started_ms":4000,"cpu_ms":39850}]}
{"at":"2027-01-07T20:21:16Z","uptime_ms":676000,"workers":[{"pid":812,"started_ms":4000,"cpu_ms":40150}]}
{"at":"2027-01-07T20:21:17Z","uptime_ms":677000,"workers":[{"pid":812,"started_ms":4000,"cpu_ms":40280}]}
{"at":"2027-01-07T20:21:18Z","uptime_ms":678000,"workers":[{"pid":812,"started_ms":4000,"cpu_ms":40360}]}
{"at":"2027-01-07T20:21:19Z","uptime_ms":679000,"workers":[{"pid":812,"started_ms":4000,"cpu_ms":40650}]}
{"at":"2027-01-07T20:21:20Z","uptime_ms":680000,"workers":[{"pid":812,"started_ms":4000,"cpu_ms":40820}]}
{"at":"2027-01-07T20:21:21Z","uptime_ms":681000,"workers":[{"pid":812,"started_ms":4000,"cpu_ms":40960}]}
{"at":"2027-01-07T20:21:22Z","uptime_ms":682000,"workers":[{"pid":812,"started_ms":4000,"cpu_ms":41190}]}
{"at":"2027-01-07T20:21:23Z","uptime_ms":683000,"workers":[{"pid":812,"started_ms":4000,"cpu_ms":41340}]}
{"at":"2027-01-07T20:21:24Z","uptime_ms":684000,"workers":[{"pid":812,"started_ms":4000,"cpu_ms":41460}]}
{"at":"2027-01-07T20:21:25Z","uptime_ms":685000,"workers":[{"pid":812,"started_ms":4000,"cpu_ms":41560}]}
{"at":"2027-01-07T20:21:26Z","uptime_ms":686000,"workers":[{"pid":812,"started_ms":4000,"cpu_ms":41620}]}
{"at":"2027-01-07T20:21:27Z","uptime_ms":687000,"workers":[{"pid":812,"started_ms":4000,"cpu_ms":41730}]}
{"at":"2027-01-07T20:21:28Z","uptime_ms":688000,"workers":[{"pid":812,"started_ms":4000,"cpu_ms":42050}]}
{"at":"2027-01-07T20:21:29Z","uptime_ms":689000,"workers":[{"pid":812,"started_ms":4000,"cpu_ms":42300}]}
{"at":"2027-01-07T20:21:30Z","uptime_ms":690000,"workers":[{"pid":812,"started_ms":4000,"cpu_ms":42510}]}
{"at":"2027-01-07T20:21:31Z","uptime_ms":691000,"workers":[{"pid":812,"started_ms":4000,"cpu_ms":42760}]}
{"at":"2027-01-07T20:21:32Z","uptime_ms":692000,"workers":[{"pid":812,"started_ms":4000,"cpu_ms":42900}]}
{"at":"2027-01-07T20:21:33Z","uptime_ms":693000,"workers":[{"pid":812,"started_ms":4000,"cpu_ms":43120}]}
{"at":"2027-01-07T20:21:34Z","uptime_ms":694000,"workers":[{"pid":812,"started_ms":4000,"cpu_ms":43260}]}
{"at":"2027-01-07T20:21:35Z","uptime_ms":695000,"workers":[{"pid":812,"started_ms":4000,"cpu_ms":43520}]}
{"at":"2027-01-07T20:21:36Z","uptime_ms":696000,"workers":[{"pid":812,"started_ms":4000,"cpu_ms":43810}]}
{"at":"2027-01-07T20:21:37Z","uptime_ms":697000,"workers":[{"pid":812,"started_ms":4000,"cpu_ms":44090}]}
{"at":"2027-01-07T20:21:38Z","uptime_ms":698000,"workers":[{"pid":812,"started_ms":4000,"cpu_ms":44440}]}
{"at":"2027-01-07T20:21:39Z","uptime_ms":699000,"workers":[{"pid":812,"started_ms":4000,"cpu_ms":44520}]}
{"at":"2027-01-07T20:21:40Z","uptime_ms":700000,"workers":[{"pid":812,"started_ms":4000,"cpu_ms":45020}]}
