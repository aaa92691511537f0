<style>
text { font-family: Helvetica, Arial, "Liberation Sans", sans-serif; fill: #1f2933 }
polyline { fill: none; stroke-linejoin: round }
.paper { fill: #fff }
.grid { stroke: #52606d; stroke-opacity: .16; stroke-width: .15 }
.rule { stroke: #52606d; stroke-width: .25 }
.stripe { fill: #f2f4f7 }
.ink { fill: #1f2933 }
.earth { fill: #e6dcc6 }
.ground { stroke: #6f5b3e; stroke-width: .45 }
.keep-out { fill: #fdf5d8 }
.required { stroke: #a88400; stroke-width: .3; stroke-dasharray: .4 .9; stroke-linecap: round }
.crossing { stroke: #323f4b; stroke-width: 1.4 }
.pole { stroke: #52606d; stroke-width: 1 }
.new-pole { stroke: #137547; stroke-width: 1.6 }
.failed-pole { stroke: #c1121f; stroke-width: 1.6; stroke-dasharray: 2.4 .8 }
.hot { stroke: #e36414; stroke-width: .5 }
.cold { stroke: #1d6fd1; stroke-width: .45; stroke-dasharray: 2.6 1 }
.leader { stroke: #7b8794; stroke-width: .15 }
.gauge { stroke: #1f2933; stroke-width: .3 }
.spot { fill: none; stroke: #1f2933; stroke-width: .35 }
.low { stroke: #c1121f; stroke-width: .7 }
.uplift { fill: #7b2cbf }
.strong, .good, .warning { font-weight: bold }
.faint { fill: #52606d }
.good { fill: #137547 }
.bad { fill: #c1121f }
.warning { fill: #7b2cbf }
</style>
