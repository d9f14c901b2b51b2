@./bench
=Bench_add#f8a1b9c1 a1fc4624 65536 10dd800001781b7480fc72780001801b7482405b80585b6e771c80585b0110dd803f7e800000011e5b80585b6e771c80585b0110dd8093a280a55580000001000001
=Bench_assign_for_Wire#95061081 8b49ebfe 131072 abc380e75b800381803d87711b748060e48000010110dd80771c80585b5d10dd8025a380abc3800000017e3480b7828000000100007a000001000001000001000001
=Bench_check_vacant#5e5566be 54f6caf8 65536 e75b800381803d87731b748060e48000010110dd80ddd1800381803d870110dd80000001000080000001000001000001
=Bench_connect#33d8d07e 58004472 65536 998c80585b0110dd8057ab80000001
=Bench_describe_for_Wire#187ac840 867b16b4 131072 abc380e75b800381803d87012a3280000001000001
=Bench_holder#1c5e5b9b 08bacf86 524288 909d801b748000008000006b
=Bench_next_change_for_Wire#f22e371e 6e89916a 131072 000180abc380e75b770381773d8770c99a77585b6410dd7705157710dd77000077000001000001000080
=Bench_plug#bc360d21 595bc1c8 4096 10dd80000001e75b800381803d870110dd80000001abc3805403803691803d877910dd803e80010000012a3280000001000001000001
=Bench_plug_new#64b48d2b 6f62fd25 65536 abc38030fd80000001
=Bench_power_off#97d3d297 2a5c5ebc 8192 0001801b7488f0808800018010dd88998c88585b6710dd8825a388157b880001885403803691803d87010001801b748833e4880381883d876f10dd88000188bb3488000001000180000188000001000188000001000080
=Bench_power_on#90837375 79e67b5e 131072 909d80ec0d6f725d6f01696f725d6f00016f998c80585b0110dd8025a380000001ca4d80000001
=Bench_set_occupant#34181207 6ce402c5 65536 e75b800381803d8774c99a80585b6710dd8025a38000027b585b79000080000001000001
=Bench_tick_for_Wire#4e1e6325 a6cece4b 131072 93a280b78280000001
=Bench_unplug#079d38eb 3a4033d1 8192 10dd80000001998c80585b6910dd8025a38030fd80000001000001
@./benchbus
=Bus_admit#7adf5b74 b10e1e97 131072 75c280585b8000017a000280011480585b6f10148010dd80528378725d78000178abc37f9e0e7f00017fa9f48000007400007a
=Bus_description#c824322c 1f1a01c0 8388608 909d801b748010dd8010dd80000180000178000101000080
=Bus_discover#632475f8 0dd4a04c 8192 0001801b7489f0808800018010dd89abc3884039881b748a55e288000188000080
=Bus_find#7c1cac40 14d72b67 131072 933680000075909d801b74801b748000010100018000010110dd80000080000001000001000001
=Bus_handle_change#15a1c292 f8e247de 8192 909d801b74801b748000010100018000010110dd80b7c180000001cad980585b802a3280000001
=Bus_read_description#2af26e8e 50246c2c 131072 abc380abc380000080000074000001
=Bus_remove#32dfaadc f81bff8e 131072 909d801b748010dd8010dd80abc380585b80000180abc3841b5f846bc780000001
=Bus_remove_branch#d894856d f9f87a50 8192 585b801b7488f0808800018010dd88909d881b74881b748800010100018800010110dd88585b88000001000080
=Bus_run_until_idle#1b4a8f04 0efee0bd 1 585b801b7493585b93000080
=Bus_step#e2c38e2d 0423f2c5 131072 10dd80585b8056cf70d15a01cb1001756901000101000101000001000001000170585b80abc380585b77dcf780cb1080588301a20301c93b01e81e801b748b0001803af38b10dd8b909d8b1b748b1b748b00010100018b00010110dd8b514c8b00018b585b7f10dd8bc07e8bb6bf01a0cd8b00018b000001a3ac80
=Bus_submit_by_driver#a8953604 4afbaa51 131072 6e5780909d801b748010dd8010dd8000018000010100010110dd808d268000018000010100000100010110dd80909d801b748010dd8010dd8010dd80c07e80693e010a0b80fbcf80000001000001
=list_branch#4e45227b 2c2deb77 8192 0001801b74884039881b748a10dd88000188bb3488bb3488000080
=take_general_turn#d51de8de b6906f30 131072 000480abc36fe6606f10dd0100026f00016f00010100016f00000100010110dd6f585b6f585b0110dd6f10dd6fd4186fcdcb6f00000110dd0110dd01d41801cdcb0100000110dd01000101000001000180d41801cdcb0110dd8000016f10dd8010dd8087c5806e57801b74010001015f7b8000010164d980af208000010137bb80f08001000180874a8010dd80000180585b01000180000101abc38010dd80abc301585b0100010110dd80585b0110dd8010dd8000018010dd0110dd0110dd01cb1d01d41801cdcb0100000110dd0100010100000100016f10dd8000010110dd8000008010dd6f00006f000001000001000001
@./catalog
=benchworks#d4fd8113 00000000 32768 000080
=corrupted#59f86f2d facd33d0 1024 9b7980
=hub#294c21ae 4f99c18e 4096 2a3280
=pump#b5d791cf 4f99c18e 16384 2a3280
=stirrer#2c0e8106 4f99c18e 16384 2a3280
=syringe_pump#f53d335c 00000000 16384 000080
=valve#5e8d436e 4f99c18e 16384 2a3280
@./description
=Description_encode#26c6d6b3 9ae57658 65536 00058000017800017e00017c00017c13468010dd7d00017800017cbb347d3f7e7ebb347c2a3280000001000001
=Description_kind#6be90658 401eb70f 8388608 00058000000100007b00007e00007d000001
=Name_where#3b5d34c9 4f99c18e 131072 2a3280
=Positive16_where#c9a18be4 580693b2 65536 c7c680
=Positive32_where#46037e33 580693b2 65536 c7c680
=Positive8_where#e5651719 580693b2 32768 c7c680
=flip_serial#860d6eb2 0885dbb3 131072 1b7480000001cb10801216803a9a801b74864f9b863a6080000001
=is_name#41624d88 a3df0006 131072 cb1080cb10802a3280000001
=parse#64366922 7d8c0e4a 131072 1b7480000001cb1080000180000280976180000074a3b880000001abc380000080000001000001
=parse_function#b1ea86d3 dabe2318 131072 10dd8010dd783e807800017800010110dd7800007800000110dd8010dd7c3e807c00017c00010110dd7c00007c00000110dd7f10dd7c3e807c00017c00010110dd7c00007c000001a3b87ea3b87e0000013e807e00017e00010110dd7e3e807e00017e00010110dd7e00007e000001000001
=parse_name#29ef27c8 d674eea4 131072 abc3803e8080000180000101000080000001
=parse_records#1841186d 5fcd6b65 131072 0001801b748393a2821b74821b9982cb1082cb108200018200010110dd8210dd8210dd80000001abc380000180000001cb1080cb108010dd80000001abc3800001800000011b74010000010001803f7e8200000100000110dd8010dd80000080000001000001
@./drivers
=Driver_fit#6a337826 eb6f1297 524288 0001801b74828da7801b74803e807d00007d00007f
=Driver_shortcut#84dd46e8 a7d5424c 131072 82518000027e00007c10dd7f00027c3f527c10dd7e00027c3f527c10dd7c75c27c99fa7c000001
=Match_rank#a39cce6f 47df2d06 524288 10dd80abc37f00007c10dd7f10dd01abc30100000110dd7f3e807c00007810dd7f3e8001cb1001cb100100000100007f
=Shortcut_empty#6702d4e8 00000000 131072 000080
=accept_any#d3b2141f 00000000 131072 000080
=best#74212e8e 7303c7b4 131072 0001801b7485121684000181bb3484000080
=translate_standard#db8acea9 042eed4e 65536 10dd8010dd7d1b747d00000100007d10dd7f10dd7d1b747d0000013f527d10dd7d10dd7d1b747d0000013f527d000001
=translate_syringe#21d848b4 88dd8ddf 32768 10dd8010dd801b74800000011b688000000199fa80000001
@./simulation/designs
=Designs_describe#8bb1fc72 7f5dd8fb 131072 302080
=Designs_file#2074ee58 5361871a 65536 10dd80000174585b80825180000180c421663b8c80
@./simulation/instrument
=Instrument_level_at#9c56f132 9f94b7a4 131072 10dd80cb108010dd8015ed7ed0777e00000100007e000079
=Instrument_new#ebbf3a65 f05880a8 256 00058000018010dd7200017000017010dd72000170585b729e0e709e0e702a3280000001
=Instrument_power_off#6a9ea2cd f868fdaf 131072 33a980
=Instrument_restore#70930a19 7ed203b6 131072 062680585b01000080
=Instrument_set_jammed#c728fab3 3160f764 256 00028010dd80c93b7400028010dd011b7401585b01000080
@./simulation/shelf
=Shelf_add_page#40702c42 ba5b337a 128 1b748077b480ae92801b7482abc3809e6580585b0110dd80d90a80000001000001000080
=Shelf_add_page#79ee9081 ba5b337a 128 1b748077b480ae92801b7482abc3809e6580585b0110dd80d90a80000001000001000080
=Shelf_reopen#29c3a259 1b97349a 4 9e65800001801b7492c641922a3280000001
=Shelf_reopen#a7474983 1b97349a 16 9e65800001801b7492c641922a3280000001
=byte_size#82f793d8 58e779a9 65536 755b80
=column_for#85891624 f6d19641 1024 0001801b7492e0089210dd8000007db9787f
=pack#4a3128e9 4c740c9e 128 0001801b749210dd9227899200018a10dd9281eb7c0b3c921b7499bb3498bb34920001801b7487c641860001801b7487b85e860001801b74871b74862e2085b85e86000080
=pack#73430e38 7ffb6eac 128 0001801b749210dd92000192b176921b7495bb3494bb34920001801b7483c641820001801b7483b85e820001801b74831b74822e2080b85e82000080
=unpack#170f9d10 58ec0043 8192 0001801b74837b158281eb80b85e8210dd8000017a000180fcdf80
=unpack#f5b1bf1e 8b9d7d9c 4096 0001801b74877b158681eb83b85e8679e08000017f55e27d10dd8000017df0807f000080
=write_column#04b3a6fc ed5233e9 1024 0001801b7492d6ca9280838ebb3492000080
@./stack/addresses
=Addresses_add#16a731a6 356e4b3b 131072 121680f0808000016f10dd80585b6f403980b2a980
=Addresses_next_address#1793fdd7 e2de89db 262144 1b7480f08080fc7277000080
=Addresses_remove#2c832405 a19c3e36 131072 909d801b748010dd8010dd803f5280000001
@./stack/directory
=Directory_clear#202b9986 bf3fb63a 131072 909d800000013f5280
=Directory_put#8595102f 50c4e4b0 131072 ec0d801b746fd46d6f1b746f725d6f1b746f725d6f00016f798580
=Directory_search#75ae98b3 12926f5d 131072 585b801b7492a3b892253e91000292759d9210dd8000007510dd80000080000001
@./stack/queue
=Queue_cancel_first#7077427d 76ccda4d 524288 10dd801b747c585b0100007c10dd7f00017e00017bd4187fb7827f000001
=Queue_push#8eccad50 8807b16b 8388608 f57880585b0193a280adda80000001
=Queue_start_next#6f1c2733 03e18a85 8388608 10dd8093a2809c27801b7480cb10805f7b8000010164d980af208000010137bb80f0807d00017e874a8000018000010100018000010110dd80ba8a8000010110dd80f9e580000001000074
@./stack/schedule
=Schedule_cancel#77914e1b 58f43a10 131072 721f80
=Schedule_make_room#46b0fe76 842f9cb3 256 0e9f80725d80cb10806f9480000001
=Schedule_new#b4f9594d 2f6aee9c 1 0001801b7492c641922a3280
=empty_ring#ed3c9c4a b735604d 131072 6c3f80
=unlink#8581a1d2 22d538df 131072 8d8e80
