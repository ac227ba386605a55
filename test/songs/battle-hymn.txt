Mine [G]eyes have seen the glory of the coming of the Lord
He is [C]trampling out the vintage where the [G]grapes of wrath are stored
He hath loosed the fateful lightning of his [B7]terrible swift [Em]sword
His [Am]truth is [D]marching [G]on

I have [G]seen him in the watch-fires of a hundred circling camps
They have [C]builded him an altar in the [G]evening dews and damps
I can read his righteous sentence by the [B7]dim and flaring [Em]lamps
His [Am]day is [D]marching [G]on

In the [G]beauty of the lilies Christ was born across the sea
With a [C]glory in his bosom that trans[G]figures you and me
As he died to make men holy, let us [B7]die to make men [Em]free
While [Am]God is [D]marching [G]on
