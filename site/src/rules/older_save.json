{"jar":{"world":{"gravel":2,"soil":2,"air":{"vapor":760,"carbon_dioxide":14127,"oxygen":5873},"beads":[44,30,24,22,21,17,0,0,0,0,0,0,0,0,0,0,0,0,0,17,21,22,24,30],"reservoir":0,"patches":[{"water":648,"humus":236,"litter":0,"mold":0,"moss":0,"fern":0},{"water":648,"humus":223,"litter":4,"mold":0,"moss":24,"fern":0},{"water":648,"humus":218,"litter":8,"mold":0,"moss":26,"fern":0},{"water":648,"humus":459,"litter":42,"mold":0,"moss":0,"fern":592},{"water":648,"humus":249,"litter":10,"mold":0,"moss":92,"fern":0},{"water":648,"humus":254,"litter":8,"mold":0,"moss":154,"fern":0},{"water":648,"humus":207,"litter":2,"mold":0,"moss":24,"fern":0},{"water":648,"humus":227,"litter":4,"mold":0,"moss":33,"fern":0},{"water":648,"humus":218,"litter":20,"mold":0,"moss":0,"fern":0},{"water":648,"humus":219,"litter":0,"mold":0,"moss":0,"fern":0},{"water":648,"humus":227,"litter":4,"mold":0,"moss":27,"fern":0},{"water":648,"humus":254,"litter":19,"mold":0,"moss":171,"fern":0},{"water":648,"humus":360,"litter":7,"mold":1,"moss":163,"fern":0},{"water":648,"humus":261,"litter":11,"mold":0,"moss":147,"fern":0},{"water":648,"humus":231,"litter":4,"mold":0,"moss":33,"fern":0},{"water":648,"humus":213,"litter":0,"mold":0,"moss":0,"fern":0},{"water":648,"humus":215,"litter":0,"mold":0,"moss":0,"fern":0},{"water":648,"humus":225,"litter":4,"mold":0,"moss":24,"fern":0},{"water":648,"humus":392,"litter":23,"mold":6,"moss":92,"fern":718},{"water":648,"humus":242,"litter":27,"mold":0,"moss":191,"fern":0},{"water":648,"humus":249,"litter":29,"mold":0,"moss":131,"fern":0},{"water":648,"humus":219,"litter":0,"mold":0,"moss":0,"fern":0},{"water":648,"humus":211,"litter":1,"mold":0,"moss":40,"fern":0},{"water":648,"humus":220,"litter":4,"mold":0,"moss":31,"fern":0},{"water":648,"humus":229,"litter":5,"mold":0,"moss":27,"fern":0},{"water":648,"humus":243,"litter":0,"mold":0,"moss":0,"fern":0},{"water":648,"humus":483,"litter":25,"mold":0,"moss":21,"fern":525},{"water":648,"humus":269,"litter":13,"mold":0,"moss":138,"fern":0},{"water":648,"humus":233,"litter":11,"mold":0,"moss":121,"fern":0},{"water":648,"humus":258,"litter":53,"mold":0,"moss":22,"fern":0},{"water":648,"humus":205,"litter":0,"mold":0,"moss":0,"fern":0},{"water":648,"humus":220,"litter":0,"mold":0,"moss":0,"fern":0},{"water":648,"humus":223,"litter":0,"mold":0,"moss":0,"fern":0},{"water":648,"humus":238,"litter":0,"mold":0,"moss":0,"fern":0},{"water":648,"humus":263,"litter":53,"mold":0,"moss":180,"fern":0},{"water":648,"humus":245,"litter":27,"mold":0,"moss":156,"fern":0},{"water":648,"humus":242,"litter":28,"mold":0,"moss":183,"fern":0},{"water":648,"humus":218,"litter":0,"mold":0,"moss":0,"fern":0},{"water":648,"humus":217,"litter":1,"mold":0,"moss":22,"fern":0},{"water":648,"humus":212,"litter":0,"mold":0,"moss":0,"fern":0},{"water":648,"humus":231,"litter":17,"mold":0,"moss":0,"fern":0},{"water":648,"humus":251,"litter":10,"mold":0,"moss":171,"fern":0},{"water":648,"humus":247,"litter":7,"mold":0,"moss":178,"fern":0},{"water":648,"humus":234,"litter":6,"mold":0,"moss":115,"fern":0},{"water":648,"humus":228,"litter":2,"mold":0,"moss":34,"fern":0},{"water":648,"humus":207,"litter":0,"mold":0,"moss":0,"fern":0},{"water":648,"humus":225,"litter":0,"mold":0,"moss":0,"fern":0},{"water":648,"humus":211,"litter":0,"mold":0,"moss":0,"fern":0},{"water":648,"humus":212,"litter":7,"mold":0,"moss":34,"fern":0},{"water":648,"humus":255,"litter":19,"mold":0,"moss":151,"fern":0},{"water":648,"humus":250,"litter":13,"mold":0,"moss":176,"fern":0},{"water":648,"humus":397,"litter":44,"mold":13,"moss":120,"fern":0},{"water":648,"humus":231,"litter":0,"mold":0,"moss":0,"fern":0},{"water":648,"humus":233,"litter":0,"mold":0,"moss":0,"fern":0},{"water":648,"humus":218,"litter":0,"mold":0,"moss":0,"fern":0},{"water":648,"humus":217,"litter":0,"mold":0,"moss":0,"fern":0},{"water":648,"humus":205,"litter":10,"mold":0,"moss":24,"fern":0},{"water":648,"humus":250,"litter":53,"mold":0,"moss":160,"fern":0},{"water":648,"humus":245,"litter":34,"mold":0,"moss":183,"fern":0},{"water":648,"humus":238,"litter":31,"mold":0,"moss":197,"fern":0},{"water":648,"humus":227,"litter":0,"mold":0,"moss":0,"fern":0}],"animals":[{"id":0,"species":"springtail","spot":34,"body":15,"age":720,"thirst":0},{"id":1,"species":"springtail","spot":26,"body":11,"age":720,"thirst":0},{"id":3,"species":"springtail","spot":51,"body":15,"age":720,"thirst":0},{"id":7,"species":"springtail","spot":3,"body":13,"age":720,"thirst":0},{"id":13,"species":"springtail","spot":22,"body":19,"age":720,"thirst":0},{"id":14,"species":"springtail","spot":34,"body":21,"age":720,"thirst":0},{"id":17,"species":"springtail","spot":34,"body":19,"age":720,"thirst":0},{"id":20,"species":"springtail","spot":4,"body":20,"age":671,"thirst":0},{"id":21,"species":"springtail","spot":40,"body":19,"age":631,"thirst":0},{"id":22,"species":"springtail","spot":43,"body":18,"age":447,"thirst":0},{"id":25,"species":"springtail","spot":34,"body":21,"age":233,"thirst":0},{"id":26,"species":"springtail","spot":34,"body":17,"age":213,"thirst":0},{"id":31,"species":"springtail","spot":51,"body":21,"age":64,"thirst":0},{"id":32,"species":"springtail","spot":18,"body":17,"age":59,"thirst":0},{"id":34,"species":"springtail","spot":57,"body":17,"age":15,"thirst":0},{"id":36,"species":"springtail","spot":3,"body":12,"age":10,"thirst":0},{"id":37,"species":"springtail","spot":47,"body":8,"age":5,"thirst":0}],"next_id":38},"seed":1,"setting":{"sill":"north","shade":"linen","turn":0},"hour":730,"seal":{"water":40560,"carbon":35820,"hours":720}},"caught_up_to":"2027-03-01T09:00:00.000Z","clock_lag":0,"diary":{"entries":[{"day":0,"event":"sealed"},{"day":1,"event":{"trouble":"gloomy"}},{"day":7,"event":{"milestone":7}},{"day":12,"event":{"trouble":"stale_air"}},{"day":22,"event":{"died_out":"snails"}},{"day":30,"event":{"milestone":30}}],"counts":[{"counts":[24,3,18,2]},{"counts":[25,3,18,2]},{"counts":[26,3,18,2]},{"counts":[26,3,19,2]},{"counts":[28,3,20,2]},{"counts":[29,3,20,2]},{"counts":[31,3,20,2]},{"counts":[31,3,20,2]},{"counts":[31,3,20,2]},{"counts":[32,3,20,2]},{"counts":[36,3,20,2]},{"counts":[37,3,20,2]},{"counts":[37,3,21,2]},{"counts":[37,3,21,2]},{"counts":[37,3,22,2]},{"counts":[38,3,22,2]},{"counts":[39,3,22,2]},{"counts":[39,3,22,2]},{"counts":[39,3,22,1]},{"counts":[40,3,22,1]},{"counts":[39,3,23,1]},{"counts":[39,3,24,1]},{"counts":[39,3,25,0]},{"counts":[39,3,26,0]},{"counts":[39,3,27,0]},{"counts":[39,3,29,0]},{"counts":[38,3,29,0]},{"counts":[38,3,27,0]},{"counts":[38,3,22,0]},{"counts":[38,3,17,0]},{"counts":[38,3,17,0]}]},"record":21}
