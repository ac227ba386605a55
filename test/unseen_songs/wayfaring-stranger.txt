I am a [Am]poor wayfaring stranger
While traveling [Dm]through this world of [Am]woe
Yet there's no sickness, toil or danger
In that bright [Dm]land to [E]which I [Am]go

I know dark [Am]clouds will gather round me
I know my [Dm]way is rough and [Am]steep
But golden fields lie out before me
Where God's re[Dm]deemed shall [E]ever [Am]sleep

I'll soon be [Am]free from every trial
My body a[Dm]sleep in the old church[Am]yard
I'll drop the cross of self-denial
And enter [Dm]on my [E]great re[Am]ward
