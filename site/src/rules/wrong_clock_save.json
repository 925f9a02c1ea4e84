{"jar":{"world":{"gravel":2,"soil":2,"air":{"vapor":300,"carbon_dioxide":3000,"oxygen":17000},"beads":[0,0,0,0,0,0,0,0,0,0,0,0,0,0,0,0,0,0,0,0,0,0,0,0],"reservoir":0,"patches":[{"water":660,"humus":380,"litter":0,"mold":0,"moss":0,"fern":0},{"water":660,"humus":380,"litter":0,"mold":0,"moss":0,"fern":0},{"water":660,"humus":380,"litter":0,"mold":0,"moss":0,"fern":0},{"water":660,"humus":380,"litter":0,"mold":0,"moss":240,"fern":1000},{"water":660,"humus":380,"litter":0,"mold":0,"moss":240,"fern":0},{"water":660,"humus":380,"litter":0,"mold":0,"moss":240,"fern":0},{"water":660,"humus":380,"litter":0,"mold":0,"moss":0,"fern":0},{"water":660,"humus":380,"litter":0,"mold":0,"moss":0,"fern":0},{"water":660,"humus":380,"litter":0,"mold":0,"moss":0,"fern":0},{"water":660,"humus":380,"litter":0,"mold":0,"moss":0,"fern":0},{"water":660,"humus":380,"litter":0,"mold":0,"moss":0,"fern":0},{"water":660,"humus":380,"litter":0,"mold":0,"moss":240,"fern":0},{"water":660,"humus":380,"litter":0,"mold":0,"moss":240,"fern":0},{"water":660,"humus":380,"litter":0,"mold":0,"moss":240,"fern":0},{"water":660,"humus":380,"litter":0,"mold":0,"moss":0,"fern":0},{"water":660,"humus":380,"litter":0,"mold":0,"moss":0,"fern":0},{"water":660,"humus":380,"litter":0,"mold":0,"moss":0,"fern":0},{"water":660,"humus":380,"litter":0,"mold":0,"moss":0,"fern":0},{"water":660,"humus":380,"litter":0,"mold":0,"moss":240,"fern":1000},{"water":660,"humus":380,"litter":0,"mold":0,"moss":240,"fern":0},{"water":660,"humus":380,"litter":0,"mold":0,"moss":240,"fern":0},{"water":660,"humus":380,"litter":0,"mold":0,"moss":0,"fern":0},{"water":660,"humus":380,"litter":0,"mold":0,"moss":0,"fern":0},{"water":660,"humus":380,"litter":0,"mold":0,"moss":0,"fern":0},{"water":660,"humus":380,"litter":0,"mold":0,"moss":0,"fern":0},{"water":660,"humus":380,"litter":0,"mold":0,"moss":0,"fern":0},{"water":660,"humus":380,"litter":0,"mold":0,"moss":240,"fern":1000},{"water":660,"humus":380,"litter":0,"mold":0,"moss":240,"fern":0},{"water":660,"humus":380,"litter":0,"mold":0,"moss":240,"fern":0},{"water":660,"humus":380,"litter":0,"mold":0,"moss":0,"fern":0},{"water":660,"humus":380,"litter":0,"mold":0,"moss":0,"fern":0},{"water":660,"humus":380,"litter":0,"mold":0,"moss":0,"fern":0},{"water":660,"humus":380,"litter":0,"mold":0,"moss":0,"fern":0},{"water":660,"humus":380,"litter":0,"mold":0,"moss":0,"fern":0},{"water":660,"humus":380,"litter":0,"mold":0,"moss":240,"fern":0},{"water":660,"humus":380,"litter":0,"mold":0,"moss":240,"fern":0},{"water":660,"humus":380,"litter":0,"mold":0,"moss":240,"fern":0},{"water":660,"humus":380,"litter":0,"mold":0,"moss":0,"fern":0},{"water":660,"humus":380,"litter":0,"mold":0,"moss":0,"fern":0},{"water":660,"humus":380,"litter":0,"mold":0,"moss":0,"fern":0},{"water":660,"humus":380,"litter":0,"mold":0,"moss":0,"fern":0},{"water":660,"humus":380,"litter":0,"mold":0,"moss":240,"fern":0},{"water":660,"humus":380,"litter":0,"mold":0,"moss":240,"fern":0},{"water":660,"humus":380,"litter":0,"mold":0,"moss":240,"fern":0},{"water":660,"humus":380,"litter":0,"mold":0,"moss":0,"fern":0},{"water":660,"humus":380,"litter":0,"mold":0,"moss":0,"fern":0},{"water":660,"humus":380,"litter":0,"mold":0,"moss":0,"fern":0},{"water":660,"humus":380,"litter":0,"mold":0,"moss":0,"fern":0},{"water":660,"humus":380,"litter":0,"mold":0,"moss":0,"fern":0},{"water":660,"humus":380,"litter":0,"mold":0,"moss":240,"fern":0},{"water":660,"humus":380,"litter":0,"mold":0,"moss":240,"fern":0},{"water":660,"humus":380,"litter":0,"mold":0,"moss":240,"fern":0},{"water":660,"humus":380,"litter":0,"mold":0,"moss":0,"fern":0},{"water":660,"humus":380,"litter":0,"mold":0,"moss":0,"fern":0},{"water":660,"humus":380,"litter":0,"mold":0,"moss":0,"fern":0},{"water":660,"humus":380,"litter":0,"mold":0,"moss":0,"fern":0},{"water":660,"humus":380,"litter":0,"mold":0,"moss":0,"fern":0},{"water":660,"humus":380,"litter":0,"mold":0,"moss":240,"fern":0},{"water":660,"humus":380,"litter":0,"mold":0,"moss":240,"fern":0},{"water":660,"humus":380,"litter":0,"mold":0,"moss":240,"fern":0},{"water":660,"humus":380,"litter":0,"mold":0,"moss":0,"fern":0}],"animals":[{"id":0,"species":"springtail","spot":26,"body":20,"age":0,"thirst":0},{"id":1,"species":"springtail","spot":26,"body":20,"age":0,"thirst":0},{"id":2,"species":"springtail","spot":26,"body":20,"age":0,"thirst":0},{"id":3,"species":"springtail","spot":26,"body":20,"age":0,"thirst":0},{"id":4,"species":"springtail","spot":26,"body":20,"age":0,"thirst":0},{"id":5,"species":"springtail","spot":26,"body":20,"age":0,"thirst":0},{"id":6,"species":"springtail","spot":51,"body":20,"age":0,"thirst":0},{"id":7,"species":"springtail","spot":51,"body":20,"age":0,"thirst":0},{"id":8,"species":"springtail","spot":51,"body":20,"age":0,"thirst":0},{"id":9,"species":"springtail","spot":51,"body":20,"age":0,"thirst":0},{"id":10,"species":"springtail","spot":51,"body":20,"age":0,"thirst":0},{"id":11,"species":"springtail","spot":51,"body":20,"age":0,"thirst":0},{"id":12,"species":"springtail","spot":30,"body":20,"age":0,"thirst":0},{"id":13,"species":"springtail","spot":30,"body":20,"age":0,"thirst":0},{"id":14,"species":"springtail","spot":30,"body":20,"age":0,"thirst":0},{"id":15,"species":"springtail","spot":30,"body":20,"age":0,"thirst":0},{"id":16,"species":"springtail","spot":30,"body":20,"age":0,"thirst":0},{"id":17,"species":"springtail","spot":30,"body":20,"age":0,"thirst":0},{"id":18,"species":"snail","spot":49,"body":260,"age":0,"thirst":0},{"id":19,"species":"snail","spot":27,"body":260,"age":0,"thirst":0}],"next_id":20},"seed":1,"setting":{"sill":"east","shade":"bare","turn":0},"hour":10,"seal":{"water":40560,"carbon":35820,"hours":0}},"caught_up_to":"2027-03-01T15:00:00.000Z","spare_time":1800000,"clock_lag":7200000,"doubtful_lag":86400000,"diary":{"entries":[{"day":0,"event":"sealed"}],"counts":[{"counts":[24,3,18,2]}]},"record":0,"run":{"number":1,"start":{"planted":{"world":{"gravel":2,"soil":2,"air":{"vapor":300,"carbon_dioxide":3000,"oxygen":17000},"beads":[0,0,0,0,0,0,0,0,0,0,0,0,0,0,0,0,0,0,0,0,0,0,0,0],"reservoir":0,"patches":[{"water":660,"humus":380,"litter":0,"mold":0,"moss":0,"fern":0},{"water":660,"humus":380,"litter":0,"mold":0,"moss":0,"fern":0},{"water":660,"humus":380,"litter":0,"mold":0,"moss":0,"fern":0},{"water":660,"humus":380,"litter":0,"mold":0,"moss":240,"fern":1000},{"water":660,"humus":380,"litter":0,"mold":0,"moss":240,"fern":0},{"water":660,"humus":380,"litter":0,"mold":0,"moss":240,"fern":0},{"water":660,"humus":380,"litter":0,"mold":0,"moss":0,"fern":0},{"water":660,"humus":380,"litter":0,"mold":0,"moss":0,"fern":0},{"water":660,"humus":380,"litter":0,"mold":0,"moss":0,"fern":0},{"water":660,"humus":380,"litter":0,"mold":0,"moss":0,"fern":0},{"water":660,"humus":380,"litter":0,"mold":0,"moss":0,"fern":0},{"water":660,"humus":380,"litter":0,"mold":0,"moss":240,"fern":0},{"water":660,"humus":380,"litter":0,"mold":0,"moss":240,"fern":0},{"water":660,"humus":380,"litter":0,"mold":0,"moss":240,"fern":0},{"water":660,"humus":380,"litter":0,"mold":0,"moss":0,"fern":0},{"water":660,"humus":380,"litter":0,"mold":0,"moss":0,"fern":0},{"water":660,"humus":380,"litter":0,"mold":0,"moss":0,"fern":0},{"water":660,"humus":380,"litter":0,"mold":0,"moss":0,"fern":0},{"water":660,"humus":380,"litter":0,"mold":0,"moss":240,"fern":1000},{"water":660,"humus":380,"litter":0,"mold":0,"moss":240,"fern":0},{"water":660,"humus":380,"litter":0,"mold":0,"moss":240,"fern":0},{"water":660,"humus":380,"litter":0,"mold":0,"moss":0,"fern":0},{"water":660,"humus":380,"litter":0,"mold":0,"moss":0,"fern":0},{"water":660,"humus":380,"litter":0,"mold":0,"moss":0,"fern":0},{"water":660,"humus":380,"litter":0,"mold":0,"moss":0,"fern":0},{"water":660,"humus":380,"litter":0,"mold":0,"moss":0,"fern":0},{"water":660,"humus":380,"litter":0,"mold":0,"moss":240,"fern":1000},{"water":660,"humus":380,"litter":0,"mold":0,"moss":240,"fern":0},{"water":660,"humus":380,"litter":0,"mold":0,"moss":240,"fern":0},{"water":660,"humus":380,"litter":0,"mold":0,"moss":0,"fern":0},{"water":660,"humus":380,"litter":0,"mold":0,"moss":0,"fern":0},{"water":660,"humus":380,"litter":0,"mold":0,"moss":0,"fern":0},{"water":660,"humus":380,"litter":0,"mold":0,"moss":0,"fern":0},{"water":660,"humus":380,"litter":0,"mold":0,"moss":0,"fern":0},{"water":660,"humus":380,"litter":0,"mold":0,"moss":240,"fern":0},{"water":660,"humus":380,"litter":0,"mold":0,"moss":240,"fern":0},{"water":660,"humus":380,"litter":0,"mold":0,"moss":240,"fern":0},{"water":660,"humus":380,"litter":0,"mold":0,"moss":0,"fern":0},{"water":660,"humus":380,"litter":0,"mold":0,"moss":0,"fern":0},{"water":660,"humus":380,"litter":0,"mold":0,"moss":0,"fern":0},{"water":660,"humus":380,"litter":0,"mold":0,"moss":0,"fern":0},{"water":660,"humus":380,"litter":0,"mold":0,"moss":240,"fern":0},{"water":660,"humus":380,"litter":0,"mold":0,"moss":240,"fern":0},{"water":660,"humus":380,"litter":0,"mold":0,"moss":240,"fern":0},{"water":660,"humus":380,"litter":0,"mold":0,"moss":0,"fern":0},{"water":660,"humus":380,"litter":0,"mold":0,"moss":0,"fern":0},{"water":660,"humus":380,"litter":0,"mold":0,"moss":0,"fern":0},{"water":660,"humus":380,"litter":0,"mold":0,"moss":0,"fern":0},{"water":660,"humus":380,"litter":0,"mold":0,"moss":0,"fern":0},{"water":660,"humus":380,"litter":0,"mold":0,"moss":240,"fern":0},{"water":660,"humus":380,"litter":0,"mold":0,"moss":240,"fern":0},{"water":660,"humus":380,"litter":0,"mold":0,"moss":240,"fern":0},{"water":660,"humus":380,"litter":0,"mold":0,"moss":0,"fern":0},{"water":660,"humus":380,"litter":0,"mold":0,"moss":0,"fern":0},{"water":660,"humus":380,"litter":0,"mold":0,"moss":0,"fern":0},{"water":660,"humus":380,"litter":0,"mold":0,"moss":0,"fern":0},{"water":660,"humus":380,"litter":0,"mold":0,"moss":0,"fern":0},{"water":660,"humus":380,"litter":0,"mold":0,"moss":240,"fern":0},{"water":660,"humus":380,"litter":0,"mold":0,"moss":240,"fern":0},{"water":660,"humus":380,"litter":0,"mold":0,"moss":240,"fern":0},{"water":660,"humus":380,"litter":0,"mold":0,"moss":0,"fern":0}],"animals":[{"id":0,"species":"springtail","spot":26,"body":20,"age":0,"thirst":0},{"id":1,"species":"springtail","spot":26,"body":20,"age":0,"thirst":0},{"id":2,"species":"springtail","spot":26,"body":20,"age":0,"thirst":0},{"id":3,"species":"springtail","spot":26,"body":20,"age":0,"thirst":0},{"id":4,"species":"springtail","spot":26,"body":20,"age":0,"thirst":0},{"id":5,"species":"springtail","spot":26,"body":20,"age":0,"thirst":0},{"id":6,"species":"springtail","spot":51,"body":20,"age":0,"thirst":0},{"id":7,"species":"springtail","spot":51,"body":20,"age":0,"thirst":0},{"id":8,"species":"springtail","spot":51,"body":20,"age":0,"thirst":0},{"id":9,"species":"springtail","spot":51,"body":20,"age":0,"thirst":0},{"id":10,"species":"springtail","spot":51,"body":20,"age":0,"thirst":0},{"id":11,"species":"springtail","spot":51,"body":20,"age":0,"thirst":0},{"id":12,"species":"springtail","spot":30,"body":20,"age":0,"thirst":0},{"id":13,"species":"springtail","spot":30,"body":20,"age":0,"thirst":0},{"id":14,"species":"springtail","spot":30,"body":20,"age":0,"thirst":0},{"id":15,"species":"springtail","spot":30,"body":20,"age":0,"thirst":0},{"id":16,"species":"springtail","spot":30,"body":20,"age":0,"thirst":0},{"id":17,"species":"springtail","spot":30,"body":20,"age":0,"thirst":0},{"id":18,"species":"snail","spot":49,"body":260,"age":0,"thirst":0},{"id":19,"species":"snail","spot":27,"body":260,"age":0,"thirst":0}],"next_id":20},"seed":1,"setting":{"sill":"east","shade":"bare","turn":0},"hour":10}},"days":0,"full_days":0,"tallies":[{"at_start":18,"born":0,"died":[0,0,0,0,0]},{"at_start":2,"born":0,"died":[0,0,0,0,0]}],"losses":[]},"logbook":{"runs":[]},"jars_replaced":0}