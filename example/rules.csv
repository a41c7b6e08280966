product,build_down,build_up,net_cost,duty_saved
fan,60,,50,4.7
pump,60,45,50,2.5
harness,,,70,5
