assembly,component,quantity
motor,stator,1
motor,copper-wire,0.35
motor,bearing,2
motor,screw,6
fan,motor,1
fan,blade,3
fan,controller,1
fan,screw,10
pump,motor,2
pump,housing,1
pump,seal,4
pump,controller,1
harness,copper-wire,0.6
harness,connector,8
harness,sleeve,2.5
