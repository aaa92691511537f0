<style>
.other-hot { stroke: #8793a0; stroke-width: .3 }
.other-cold { stroke: #8793a0; stroke-width: .3; stroke-dasharray: 2.6 1 }
.pointer { stroke: #52606d; stroke-width: .15 }
.gap { stroke: #00838f; stroke-width: .6 }
.close { stroke: #c1121f; stroke-width: .8 }
.uplift { stroke: #fff; stroke-width: .8; paint-order: stroke }
</style>
