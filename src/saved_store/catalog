¶ç|FûxCÑÔK*øT —>"°>äÑ´“ñ’Èä{çdDshopbX ‡æ{¡6ÊSÈƒmýCºR†³˜»iÚð×&$×X cp‡9òÈ¥Xú=¡v,ÓóHÙŒÌY%³JáôŒ†Hshop@oneaX ‡æ{¡6ÊSÈƒmýCºR†³˜»iÚð×&$×