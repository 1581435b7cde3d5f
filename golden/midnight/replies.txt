town {"corners":["Pier","Park"],"residents":[{"name":"Owl 0","need":"calls","route":[{"corner":"Pier","at":"23:00"},{"corner":"Park","at":"24:00"}],"curiosity":100,"patience":5},{"name":"Owl 1","need":"calls","route":[{"corner":"Pier","at":"23:10"},{"corner":"Park","at":"24:00"}],"curiosity":100,"patience":5},{"name":"Owl 2","need":"calls","route":[{"corner":"Pier","at":"23:20"},{"corner":"Park","at":"24:00"}],"curiosity":100,"patience":5},{"name":"Owl 3","need":"calls","route":[{"corner":"Pier","at":"23:30"},{"corner":"Park","at":"24:00"}],"curiosity":100,"patience":5},{"name":"Owl 4","need":"calls","route":[{"corner":"Pier","at":"23:40"},{"corner":"Park","at":"24:00"}],"curiosity":100,"patience":5},{"name":"Owl 5","need":"calls","route":[{"corner":"Pier","at":"23:50"},{"corner":"Park","at":"24:00"}],"curiosity":100,"patience":5}],"friendships":[["Owl 0","Owl 1"]]}
corners {"corners":[{"corner":"Pier","hours":[{"hour":23,"passersby":6}]},{"corner":"Park","hours":[{"hour":24,"passersby":6}]}]}
scores {"days_played":5,"is_final":true,"teams":[{"rank":1,"team":"red","score":6},{"rank":2,"team":"blue","score":0}]}
teams/red/days/1 {"day":1,"tally":{"score":0,"customers":5,"ever_signed_up":5},"stalls":[{"stall":{"corner":"Pier","opens":"23:00","closes":"24:00","offer":"cheap_calls","talk_minutes":8},"passed":6,"missed":0,"talks":6,"needs":{"calls":6,"data":0,"family":0}}],"sign_ups":[{"resident":"Owl 0","stall":0,"arrived":"23:00","began":"23:00","is_returning":false,"was_recommended":false},{"resident":"Owl 2","stall":0,"arrived":"23:20","began":"23:20","is_returning":false,"was_recommended":false},{"resident":"Owl 3","stall":0,"arrived":"23:30","began":"23:30","is_returning":false,"was_recommended":false},{"resident":"Owl 4","stall":0,"arrived":"23:40","began":"23:40","is_returning":false,"was_recommended":false},{"resident":"Owl 5","stall":0,"arrived":"23:50","began":"23:50","is_returning":false,"was_recommended":false}],"cancellations":[],"recommendations":0,"warnings":0}
teams/red/days/2 {"day":2,"tally":{"score":0,"customers":6,"ever_signed_up":6},"stalls":[{"stall":{"corner":"Pier","opens":"23:00","closes":"24:00","offer":"cheap_calls","talk_minutes":8},"passed":6,"missed":0,"talks":1,"needs":{"calls":1,"data":0,"family":0}}],"sign_ups":[{"resident":"Owl 1","stall":0,"arrived":"23:10","began":"23:10","is_returning":false,"was_recommended":false}],"cancellations":[],"recommendations":1,"warnings":0}
teams/red/days/3 {"day":3,"tally":{"score":0,"customers":6,"ever_signed_up":6},"stalls":[],"sign_ups":[],"cancellations":[],"recommendations":0,"warnings":0}
teams/red/days/4 {"day":4,"tally":{"score":5,"customers":6,"ever_signed_up":6},"stalls":[],"sign_ups":[],"cancellations":[],"recommendations":0,"warnings":0}
teams/red/days/5 {"day":5,"tally":{"score":6,"customers":6,"ever_signed_up":6},"stalls":[],"sign_ups":[],"cancellations":[],"recommendations":0,"warnings":0}
teams/blue/days/1 {"day":1,"tally":{"score":0,"customers":0,"ever_signed_up":0},"stalls":[{"stall":{"corner":"Park","opens":"23:00","closes":"24:00","offer":"cheap_calls","talk_minutes":1},"passed":0,"missed":0,"talks":0,"needs":{"calls":0,"data":0,"family":0}},{"stall":{"corner":"Park","opens":"00:00","closes":"01:00","offer":"cheap_calls","talk_minutes":1},"passed":0,"missed":0,"talks":0,"needs":{"calls":0,"data":0,"family":0}}],"sign_ups":[],"cancellations":[],"recommendations":0,"warnings":0}
teams/blue/days/2 {"day":2,"tally":{"score":0,"customers":0,"ever_signed_up":0},"stalls":[{"stall":{"corner":"Park","opens":"23:00","closes":"24:00","offer":"cheap_calls","talk_minutes":1},"passed":0,"missed":0,"talks":0,"needs":{"calls":0,"data":0,"family":0}},{"stall":{"corner":"Park","opens":"00:00","closes":"01:00","offer":"cheap_calls","talk_minutes":1},"passed":0,"missed":0,"talks":0,"needs":{"calls":0,"data":0,"family":0}}],"sign_ups":[],"cancellations":[],"recommendations":0,"warnings":0}
teams/blue/days/3 {"day":3,"tally":{"score":0,"customers":0,"ever_signed_up":0},"stalls":[],"sign_ups":[],"cancellations":[],"recommendations":0,"warnings":0}
teams/blue/days/4 {"day":4,"tally":{"score":0,"customers":0,"ever_signed_up":0},"stalls":[],"sign_ups":[],"cancellations":[],"recommendations":0,"warnings":0}
teams/blue/days/5 {"day":5,"tally":{"score":0,"customers":0,"ever_signed_up":0},"stalls":[],"sign_ups":[],"cancellations":[],"recommendations":0,"warnings":0}
