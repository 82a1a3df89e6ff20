{"year":2025,"closed":{"by":"m0664876925ee404cfd27818950deacef","at":"2027-01-08T04:30:07.772Z"},"surplus":0.00,"total_weighted_minutes":480.00,"members":[{"id":"m0664876925ee404cfd27818950deacef","name":"tere","time":{"minutes":{"client":0,"internal":0,"on_call":0,"leave":0},"hours":{"client":0.00,"internal":0.00,"on_call":0.00,"leave":0.00},"weighted_minutes":0.00},"held_timers":0,"carried_minutes":0.00,"payable_minutes":0.00,"share":0.00},{"id":"m066487692628d80f68296fa98b1f2e18","name":"ana","time":{"minutes":{"client":480,"internal":0,"on_call":0,"leave":0},"hours":{"client":8.00,"internal":0.00,"on_call":0.00,"leave":0.00},"weighted_minutes":480.00},"held_timers":0,"carried_minutes":0.00,"payable_minutes":480.00,"share":0.00},{"id":"m06648769267310900f05fcc6d1a2c8ba","name":"beto","time":{"minutes":{"client":0,"internal":0,"on_call":0,"leave":0},"hours":{"client":0.00,"internal":0.00,"on_call":0.00,"leave":0.00},"weighted_minutes":0.00},"held_timers":0,"carried_minutes":0.00,"payable_minutes":0.00,"share":0.00}]}
{"chore_minutes":0,"even_percent":100.0,"gini":null,"members":[{"id":"m066487692628d80f68296fa98b1f2e18","name":"ana","chore_minutes":0,"percent_of_all_chores":null,"percent_of_own_work":0.0,"held_timers":0}]}
{"year":2025,"closed":{"by":"m0664876925ee404cfd27818950deacef","at":"2027-01-08T04:30:07.772Z"},"surplus":0.00,"total_weighted_minutes":480.00,"member":{"id":"m066487692628d80f68296fa98b1f2e18","name":"ana","time":{"minutes":{"client":480,"internal":0,"on_call":0,"leave":0},"hours":{"client":8.00,"internal":0.00,"on_call":0.00,"leave":0.00},"weighted_minutes":480.00},"held_timers":0,"carried_minutes":0.00,"payable_minutes":480.00,"share":0.00}}
{"year":2026,"closed":{"by":"m0664876925ee404cfd27818950deacef","at":"2027-01-08T04:30:07.772Z"},"surplus":1000.00,"total_weighted_minutes":480.00,"members":[{"id":"m0664876925ee404cfd27818950deacef","name":"tere","time":{"minutes":{"client":0,"internal":0,"on_call":0,"leave":0},"hours":{"client":0.00,"internal":0.00,"on_call":0.00,"leave":0.00},"weighted_minutes":0.00},"held_timers":0,"carried_minutes":0.00,"payable_minutes":0.00,"share":0.00},{"id":"m066487692628d80f68296fa98b1f2e18","name":"ana","time":{"minutes":{"client":480,"internal":0,"on_call":0,"leave":0},"hours":{"client":8.00,"internal":0.00,"on_call":0.00,"leave":0.00},"weighted_minutes":480.00},"held_timers":0,"carried_minutes":-480.00,"payable_minutes":0.00,"share":0.00},{"id":"m06648769267310900f05fcc6d1a2c8ba","name":"beto","time":{"minutes":{"client":480,"internal":0,"on_call":0,"leave":0},"hours":{"client":8.00,"internal":0.00,"on_call":0.00,"leave":0.00},"weighted_minutes":480.00},"held_timers":0,"carried_minutes":0.00,"payable_minutes":480.00,"share":1000.00}]}
{"chore_minutes":0,"even_percent":50.0,"gini":null,"members":[{"id":"m066487692628d80f68296fa98b1f2e18","name":"ana","chore_minutes":0,"percent_of_all_chores":null,"percent_of_own_work":0.0,"held_timers":0},{"id":"m06648769267310900f05fcc6d1a2c8ba","name":"beto","chore_minutes":0,"percent_of_all_chores":null,"percent_of_own_work":0.0,"held_timers":0}]}
{"year":2026,"closed":{"by":"m0664876925ee404cfd27818950deacef","at":"2027-01-08T04:30:07.772Z"},"surplus":1000.00,"total_weighted_minutes":480.00,"member":{"id":"m066487692628d80f68296fa98b1f2e18","name":"ana","time":{"minutes":{"client":480,"internal":0,"on_call":0,"leave":0},"hours":{"client":8.00,"internal":0.00,"on_call":0.00,"leave":0.00},"weighted_minutes":480.00},"held_timers":0,"carried_minutes":-480.00,"payable_minutes":0.00,"share":0.00}}
