{"book":{"ranch":"La Prueba","pastures":[[1,"North"],[2,"South"],[3,"Pen"]],"animals":[[1,{"id":1,"tag":"Luna","name":"","sex":"female","born":17440,"is_born_here":false,"track":{"entered":18262,"first_pasture":1,"moves":[]},"tests":[]}],[2,{"id":2,"tag":"Sol","name":"","sex":"female","born":17440,"is_born_here":false,"track":{"entered":18262,"first_pasture":2,"moves":[[19448,1]]},"tests":[]}],[3,{"id":3,"tag":"Tango","name":"","sex":"male","born":17440,"is_born_here":false,"track":{"entered":18262,"first_pasture":3,"moves":[[18962,1],[19052,3]]},"tests":[]}],[4,{"id":4,"tag":"Moro","name":"","sex":"male","born":17440,"is_born_here":false,"track":{"entered":18262,"first_pasture":3,"moves":[[18962,2],[18993,1],[19052,3]]},"tests":[]}],[5,{"id":5,"tag":"Nuevo","name":"","sex":"male","born":17440,"is_born_here":false,"track":{"entered":18262,"first_pasture":3,"moves":[]},"tests":[]}],[6,{"id":6,"tag":"Alba","name":"","sex":"female","born":19266,"mother":1,"is_born_here":true,"track":{"entered":19266,"first_pasture":1,"moves":[[19448,2]]},"tests":[]}],[7,{"id":7,"tag":"Brisa","name":"","sex":"female","born":19266,"mother":2,"is_born_here":true,"track":{"entered":19266,"first_pasture":2,"moves":[]},"tests":[{"bull":4,"outcome":"confirmed","day":20850}]}],[8,{"id":8,"tag":"Rayo","name":"","sex":"male","born":17440,"is_born_here":false,"track":{"entered":18981,"first_pasture":1,"moves":[[18981,3]]},"tests":[]}]]},"is_sample":false}
