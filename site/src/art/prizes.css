.rosette { display: inline-block; flex: none; vertical-align: middle }
.bunting { position: absolute; top: 0; width: 100% }
